svg { display: block; width: 100%; height: 100% }
.floor { fill: #3d9b84 }
.cuff { fill: white }
.skin { fill: #c98f66 }
.crease, .thumbnail { fill: none; stroke: #8a5a3a; stroke-width: 0.5; stroke-linecap: round }
.thumbnail { fill: #f0cdb8 }

@media (prefers-reduced-motion: no-preference) {
  .hand, svg :global(:is(.upper, .lining)) { transition: 160ms ease-out }
}
