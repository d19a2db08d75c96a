// The bone whose ray is being followed through the pictures.
import ../rules/foot { BoneId }
import ./fitting

pub var chosen: BoneId? = none
pub live bone = fitting.posed.bones.first_where(it => it.id == @chosen)

pub fn follow(id: BoneId?) { @chosen = id }
