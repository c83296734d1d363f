.hall {
  --zenith: #4ba3e3;
  --horizon: #d5eefb;
  --land: #86b8a4;
  --cloud: #ffffffd9;
  --sun: #fff3b0;
  --wall: #e6dfd0;
  --floor: #c9c0ae;
}

.at-dawn { --zenith: #6f86c9; --horizon: #ffd3a1; --land: #9a8aa8; --cloud: #ffe9dccc }
.at-afternoon { --zenith: #5b9fd4; --horizon: #fdeec3; --land: #a3b48a }

.at-dusk {
  --zenith: #3a3578;
  --horizon: #fb8e62;
  --land: #5b3f6b;
  --cloud: #f7a99499;
  --sun: #ffcf70;
  --wall: #d6c6b8;
  --floor: #b4a294;
}

.at-midnight {
  --zenith: #0a1030;
  --horizon: #28397a;
  --land: #18224d;
  --cloud: #6a79b055;
  --sun: #eef1ff;
  --wall: #aeb2c4;
  --floor: #8b90a6;
}

.zenith { stop-color: var(--zenith) }
.horizon { stop-color: var(--horizon) }

.sun { fill: var(--sun); translate: 335px 60px }
.at-dawn .sun { translate: 375px 178px }
.at-morning .sun { translate: 385px 95px }
.at-afternoon .sun { translate: 40px 50px }
.at-dusk .sun { translate: 245px 186px }
.at-midnight .sun { translate: 40px 44px; scale: 0.7 }

.stars { display: none; fill: white }
.at-midnight .stars { display: inline }
.clouds { fill: var(--cloud) }

.plane { fill: white; opacity: 0.9; translate: 190px 36px; rotate: 4deg }

@media (prefers-reduced-motion: no-preference) {
  .plane { animation: land 50s -14s linear infinite }
}

@keyframes land {
  from { translate: -90px 10px }
  to { translate: 820px 160px }
}

.hills { fill: var(--land) }
.buildings { fill: color-mix(in srgb, var(--land), #1b2238 45%) }
.runway-light { fill: var(--yellow) }

.frame { fill: var(--wall) }
.sill, .floor { fill: var(--floor) }
.grout { fill: none; stroke: var(--wall); opacity: 0.6 }

.rope { fill: none; stroke: #8f2234; stroke-width: 5 }
.post { fill: #d9a62b }
