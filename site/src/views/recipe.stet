// What one droplet is made of, as a bar and as exact fractions.
import ../picture/color { color_of }
import ../rules/fraction { Fraction }
import ../rules/mixture { Mixture }
import ../state/document
import ./parts { Swatch }

pub view Recipe(mixture: Mixture) {
  <div class="bar" aria-hidden="true">
    for reagent in mixture.ingredients() {
      <span
        style.flex-grow={mixture.concentration(reagent).to_float()}
        style.background-color="{color_of(reagent).css()}"
      ></span>
    }
  </div>
  <ul class="recipe">
    for reagent in mixture.ingredients() {
      <li>
        <Swatch color={color_of(reagent)}/>
        <span class="reagent">{document.plan.reagent_name(reagent)}</span>
        <b tabindex="0" data-tip={percentage(mixture.concentration(reagent))}>
          <Figure text={mixture.concentration(reagent).text()}/>
        </b>
        <small><Microliters text={mixture.amount(reagent).text()}/></small>
      </li>
    }
  </ul>
}

pub view Microliters(text: Str) { <Figure text={text}/>" µL" }

// A whole number, or a fraction that can go on to another line after its slash.
view Figure(text: Str) {
  (top, rest) = text.cut('/')

  if rest is some(bottom) {
    <span class="digits">"{top}/"</span><wbr/><span class="digits">{bottom}</span>
  } else {
    <span class="digits">{top}</span>
  }
}

fn percentage(share: Fraction) -> Text {
  "About {(share.to_float() * 100.0).to_fixed(2)}% of the droplet"
}
