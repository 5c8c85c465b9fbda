// The whole pot as one bar, with a colored part for each category.
import ../../share/money { dollars }
import ../../share/proposal { Category, Pot }

const series_count = 8

// Gives an element the `--series` color of the category at this position.
pub fn series(position: Int) -> HtmlName { "series-{position % series_count + 1}" }

pub fn in_words(categories: [Category], amounts: [Int]) -> List<Text> {
  List.filled_by(categories.size, i => "{categories[i].name} {dollars(amounts[i])}")
}

// What's left of the pot stays empty. Amounts that come to more than the pot are squeezed to fit.
pub view PotBar(label: Str, categories: [Category], amounts: [Int], pot: Pot) {
  live whole = max(pot, amounts.sum())
  live parts = in_words(categories, amounts)

  <div class="pot-bar" role="img" aria-label="{label}: {@parts.join(", ")}">
    for i, category in categories if amounts[i] > 0 {
      <span
        class={series(i)}
        style.width="{100.0 * F64(amounts[i]) / F64(@whole)}%"
        data-tip={@parts[i]}
      ></span>
    }
  </div>
}

pub view Swatch(position: Int) { <span class="swatch {series(position)}"></span> }

pub view Legend(categories: [Category], amounts: [Int]) {
  <ul class="legend">
    for i, category in categories {
      <li><Swatch position={i}/>"{category.name} "<strong>{dollars(amounts[i])}</strong></li>
    }
  </ul>
}
