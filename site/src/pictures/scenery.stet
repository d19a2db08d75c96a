// The shop around the cabinet, in the cutaway's millimeters. Nothing here is measured.
import ../rules/fit
import ../state/clerking
import ../state/fitting
import ../state/machine
import ./parts { Tiles }

pub view Shop() {
  <g class="scenery">
    <Tiles id="mint-tiles" size={70.0} glaze="#c6ebdb" grout="#f4fcf7"/>
    <Tiles id="dado-tiles" size={70.0} glaze="#fbd9dd" grout="#fff8f6"/>
    <rect class="backdrop" x="-500" y="-1300" width="1500" height="1700" fill="url(#mint-tiles)"/>
    <rect class="backdrop" x="-500" y="-280" width="1500" height="700" fill="url(#dado-tiles)"/>
    <rect x="-500" y="-294" width="1500" height="14" fill="#3d9b84"/>
    <rect x="-500" y="326" width="1500" height="100" fill="#3d9b84"/>
    <path d="M-70,0 H-160 V110 H-230 V218 H-300 V326 H-70 Z" fill="#fffaf0"/>
    <Clerk/>
    <Viewer/>
    <Child/>
  </g>
}

// The hood that the clerk looks down through.
view Viewer() {
  <path d="M226,-590 L312,-770 Q330,-722 378,-726 L300,-560 Z" fill="#17695a"/>
  <path d="M112,-108 L170,-570 Q175,-604 210,-604 H274 Q308,-604 308,-570 V-90 Z" fill="#f7bcc6"/>
  <path
    d="M126,-100 L184,-566 Q187,-588 210,-588 H274 Q296,-588 296,-566 V-100 Z"
    fill={if machine.is_on { "#24755b" } else { "#0f3832" }}
  />
}

// She stands on the insole, so a thicker sole lifts all of her.
view Child() {
  dress = clerking.today?.girl().dress else "#ffd66b"

  <g transform="translate(0 {-fitting.current.sole})">
    <path d="M26,-84 C20,-190 30,-240 26,-380 H106 C108,-260 100,-200 90,-84 Z" fill="#dfab86"/>
    <path d="M9,-120 C-6,-190 6,-240 2,-380 H82 C84,-260 76,-200 70,-120 Z" fill="#f3c7a4"/>
    <path d="M8,-112 L1,-168 H77 L71,-112 Z" fill="white"/>
    <path d="M3,-146 L1,-158 H76 L75,-146 Z" fill="#cf4468"/>
    <path
      d="M0,-700 C-24,-650 -18,-590 -12,-560 L-96,-330 Q30,-290 138,-330 L94,-560 C104,-610 100,-660 80,-700 Z"
      fill={dress}
    />
    <path d="M-14,-574 H96 L97,-546 H-17 L-66,-520 L-70,-600 Z" fill="#cf4468"/>
    <path
      d="M20,-650 C30,-560 90,-556 186,-604 C226,-604 220,-650 176,-640 C110,-612 80,-608 66,-660 Z"
      fill="#f3c7a4"
    />
    <circle cx="42" cy="-656" r="36" fill={dress}/>
    <path d="M-4,-704 Q10,-668 44,-694 Q76,-668 86,-704 Z" fill="white"/>
    <Face/>
  </g>
}

table Mood | mouth: Str {
  blank    | "M80,-752 h32"
  sore     | "M78,-746 q18,-20 36,0"
  glad     | "M72,-762 q24,30 48,0"
}

view Face() {
  hair = clerking.today?.girl().hair else "#8a4526"
  mood: Mood = if clerking.is_covered {
    :blank
  } else if fit.true_verdict(fitting.current) is :pinching | :snug {
    :sore
  } else {
    :glad
  }

  <path d="M-44,-850 C-150,-870 -160,-760 -128,-690 C-90,-720 -96,-790 -44,-810 Z" fill={hair}/>
  <circle cx="48" cy="-804" r="104" fill="#f3c7a4"/>
  <path
    d="M148,-842 C120,-950 -40,-940 -60,-826 C-66,-780 -48,-744 -24,-728 C-2,-760 8,-800 30,-850 C70,-834 110,-836 148,-842 Z"
    fill={hair}
  />
  <path d="M-56,-838 l-34,-44 l48,-12 Z l-42,30 l44,22 Z" fill="#cf4468"/>
  <circle class="backdrop" cx="44" cy="-764" r="18" fill="#f59fa8"/>
  <circle cx="68" cy="-800" r="7" fill="#17403a"/>
  <circle cx="124" cy="-800" r="7" fill="#17403a"/>
  <path class="mouth {mood.name}" d={mood.mouth} fill="none"/>
}

view Clerk() {
  <path d="M520,296 C470,292 430,304 430,326 H720 V290 Z" fill="#5b3720"/>
  <path d="M530,-330 L520,296 H600 L622,-120 L640,296 H720 L730,-330 Z" fill="#42606e"/>
  <path
    d="M490,-770 C500,-640 530,-480 520,-300 H738 C770,-560 730,-790 570,-850 Z"
    fill="#fffaf0"
  />
  <path
    d="M512,-660 C524,-540 526,-420 516,-270 L738,-300 C770,-560 730,-770 604,-834 Z"
    fill="#b52a58"
  />
  <path
    d="M570,-720 L520,-560 L372,-530 L380,-462 L560,-482 C600,-520 640,-620 660,-690 C660,-760 590,-770 570,-720 Z"
    fill="#fffaf0"
  />
  <path d="M372,-526 C290,-550 280,-450 379,-468 Z" fill="#c98f66"/>
  <path d="M506,-742 l-42,4 l22,40 Z l44,-18 l-2,46 Z" fill="#17695a"/>
  <g transform="translate(446 -820) rotate(-32)">
    <path
      d="M-96,-10 L-126,36 L-92,46 C-70,130 100,130 100,0 C100,-130 -96,-130 -96,-10 Z"
      fill="#c98f66"
    />
    <path d="M-92,-56 C-70,-140 130,-140 100,30 L56,30 L34,-40 Q-30,-36 -92,-56 Z" fill="#2d2623"/>
    <circle cx="36" cy="12" r="19" fill="#c98f66"/>
    <circle cx="-58" cy="0" r="7" fill="#17403a"/>
    <path d="M-94,48 Q-60,36 -34,60 Q-64,72 -94,48 Z" fill="#2d2623"/>
  </g>
}
