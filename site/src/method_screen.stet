// Explains the method with a made-up club, whose plan comes from the code that closes real budgets.
import ../../share/limits { no_limits }
import ../../share/money { dollars }
import ../../share/proposal { Category, Dollars }
import ../../share/tally { Tally }
import ./layout { Shell }
import ./pot_bar { Legend, PotBar }
import ./working { Working }

const pot = 1000

const categories: List<Category> = [
  Category { id: 1, name: "Trips" },
  Category { id: 2, name: "Equipment" },
  Category { id: 3, name: "Parties" },
]

const names: List<Text> = ["Ana", "Ben", "Cleo"]

view MethodScreen() at "/method" in Shell {
  var cleos_trips: Dollars = 500

  <title>"How it works"</title>
  <main class="flow medium">
    <h1>"How it works"</h1>
    <Steps/>
    <Example cleos_trips={edit @cleos_trips}/>
    <section class="card stack">
      <h2>"The arithmetic"</h2>
      <Working
        categories={categories}
        pot={pot}
        all_limits={no_limits(categories.size)}
        tally={Tally(pot, no_limits(categories.size), divisions(@cleos_trips))}
      />
      <small class="muted">
        "With an even number of members, the middle is halfway between the two middle amounts. Of two equal remainders, the category that's listed first gets the spare dollar. If every middle is $0, the pot is split equally."
      </small>
    </section>
    <AboutLimits/>
  </main>
}

view AboutLimits() {
  <section class="card stack">
    <h2>"Limits and fixed costs"</h2>
    <p>
      "A treasurer can give a category a least, a most or both. If they're equal it's a fixed cost, such as the rent, and is paid to the dollar. Every division has to keep to the limits, and so does the plan."
    </p>
    <p>
      "The middles are all multiplied by the same factor. A category that would then fall below its least, or rise above its most, is held at that limit, and the others share what's left in proportion to their middles."
    </p>
    <p>
      "If money is left even when every category with a middle above $0 is at its most, those with a middle of $0 share it as equally as their own limits allow."
    </p>
    <p>
      "If the limits change, your division still counts so long as they allow every division that was allowed when you handed it in. Otherwise it's set aside, even if your own amounts fit, since keeping it would tell the treasurer something about them."
    </p>
  </section>
}

pub view Steps() {
  <ol class="steps">
    <li>
      <strong>"Divide the whole pot"</strong>"Do it your own way. Nobody else sees your division."
    </li>
    <li>
      <strong>"Take the middle"</strong>
      "Each category's amounts are lined up, and the middle one is kept."
    </li>
    <li>
      <strong>"Scale it to fit"</strong>"The middles are scaled to total the pot, to the dollar."
    </li>
  </ol>
}

pub view Example(edit cleos_trips: Dollars) {
  live all = divisions(@cleos_trips)
  live plan = Tally(pot, no_limits(categories.size), @all).plan

  <section class="card stack">
    <h2>"Three members divide {dollars(pot)}"</h2>
    <div class="labeled-bars">
      for i, name in names key i {
        amounts = @all[i].map(it => Int(it))
        <span class="muted">{name}</span>
        <PotBar label={name} categories={categories} amounts={amounts} pot={pot}/>
        <small class="muted given">{pot_bar.in_words(categories, amounts).join(", ")}</small>
      }
      <hr/>
      <strong>"Plan"</strong>
      <PotBar label="The plan" categories={categories} amounts={@plan} pot={pot}/>
    </div>
    <Legend categories={categories} amounts={@plan}/>
    <label>
      "Cleo gives Trips {dollars(@cleos_trips)}"
      <input
        type="range"
        aria-label="Cleo's amount for Trips"
        min="0"
        max={pot}
        step="10"
        value={edit @cleos_trips}
      />
      <small>"Drag to see how far one member can pull the plan."</small>
    </label>
  </section>
}

// Cleo gives a fifth of the rest to Parties.
fn divisions(cleos_trips: Dollars) -> List<List<Dollars>> {
  rest = pot - cleos_trips
  [[600, 300, 100], [200, 250, 550], [cleos_trips, rest - rest / 5, rest / 5]]
}
