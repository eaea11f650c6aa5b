import ../rules/flavor { Color }

pub view Swatch(color: Color) {
  <span class="swatch" style.background-color={color.fill}></span>
}
