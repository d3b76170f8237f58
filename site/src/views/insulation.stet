// Small pictures of wires, binders and single colors.
import ../rules/chart { Code, Insulation }
import ../rules/color { Color, Shade }

pub view WirePicture(insulation: Insulation) {
  <Painted class="wire" ground={insulation.body.shade} ink={insulation.stripe.shade}/>
}

pub view Ribbon(code: Code) {
  <Painted class="ribbon" ground={code.tip.shade} ink={code.ring.shade}/>
}

pub view Swatch(color: Color) {
  <Painted class="swatch" ground={color.shade} ink={color.shade}/>
}

// The style sheet draws the stripes in the text's color.
view Painted(ground: Shade, ink: Shade, ...span) {
  <span
    aria-hidden="true"
    style.background-color="rgb({ground.red}, {ground.green}, {ground.blue})"
    style.color="rgb({ink.red}, {ink.green}, {ink.blue})"
    ...
  ></span>
}
