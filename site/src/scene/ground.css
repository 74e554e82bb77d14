.earth { fill: light-dark(#c2622f, #7a3d2a) }
.deep-earth { fill: light-dark(#a54e26, #5f2f24) }
.turf { fill: light-dark(#9aa43f, #66793f) }
.timber { fill: light-dark(#7a5236, #33231f) }
.tag { fill: light-dark(#fff6e2, #d8ccb8) }
.bank { fill: light-dark(#4d2616, #24141a) }
.water { fill: light-dark(#2f8791, #226a7a) }

.wire, .tuft, .ripple { fill: none; stroke-linecap: round }
.wire { stroke: light-dark(#7a523699, #2a1d1d99); stroke-width: 1.2 }
.tuft { stroke: light-dark(#7f8b2e, #66793f); stroke-width: 2 }
.ripple { stroke: #fff7; stroke-width: 1.6 }

text { font-weight: 700; text-anchor: middle; dominant-baseline: central }
.post-number { fill: #4d2f1c; font-size: 14px }

@container (max-width: 700px) {
  .post-number { font-size: 20px }
}
