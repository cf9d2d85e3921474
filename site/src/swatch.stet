import colors { Color }
import ./rules/colorway { Colorway }

pub view Swatch(color: Color) {
  <span class="swatch" style.background-color={color}></span>
}

// One repeat of the stripes, to scale.
pub view RepeatBar(colorway: Colorway) {
  <div class="repeat-bar" role="img" aria-label="One repeat of the stripes">
    for i, stripe in colorway.repeat_stripes() key i {
      <span
        style.flex-grow={stripe.ends}
        style.background-color={colorway.yarns[stripe.yarn].color}
      ></span>
    }
  </div>
}
