import ../draw/ink { Stroke }

pub view Drawing(strokes: [Stroke]) {
  <g transform="scale(0.1)" stroke-linecap="round" stroke-linejoin="round">
    for i, it in strokes key i {
      <path
        d={it.path}
        fill="{it.fill}"
        stroke="{it.stroke}"
        stroke-width={it.width}
        opacity={it.opacity}
      />
    }
  </g>
}
