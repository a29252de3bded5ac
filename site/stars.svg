<svg xmlns="http://www.w3.org/2000/svg" viewBox="0 0 352 160" fill="#fff">
  <circle cx="208" cy="67" r="0.5" opacity="0.4"/>
  <circle cx="335" cy="45" r="0.5" opacity="0.25"/>
  <circle cx="247" cy="44" r="0.7" opacity="0.4"/>
  <circle cx="199" cy="23" r="0.5" opacity="0.6"/>
  <circle cx="329" cy="47" r="1.1" opacity="0.25"/>
  <circle cx="346" cy="25" r="1.1" opacity="0.25"/>
  <circle cx="133" cy="112" r="0.5" opacity="0.25"/>
  <circle cx="305" cy="142" r="0.7" opacity="0.25"/>
  <circle cx="275" cy="140" r="0.7" opacity="0.25"/>
  <circle cx="178" cy="34" r="1.1" opacity="0.4"/>
  <circle cx="226" cy="11" r="0.7" opacity="0.4"/>
  <circle cx="256" cy="22" r="0.5" opacity="0.6"/>
  <circle cx="302" cy="48" r="0.7" opacity="0.4"/>
  <circle cx="292" cy="61" r="0.7" opacity="0.25"/>
  <circle cx="163" cy="14" r="0.5" opacity="0.4"/>
  <circle cx="324" cy="5" r="0.7" opacity="0.4"/>
  <circle cx="140" cy="14" r="0.7" opacity="0.4"/>
  <circle cx="335" cy="7" r="0.5" opacity="0.6"/>
  <circle cx="224" cy="128" r="0.7" opacity="0.25"/>
  <circle cx="340" cy="130" r="1.1" opacity="0.4"/>
  <circle cx="97" cy="13" r="0.7" opacity="0.4"/>
  <circle cx="194" cy="61" r="0.7" opacity="0.4"/>
</svg>
