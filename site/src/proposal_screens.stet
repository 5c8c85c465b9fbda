// The treasurer's forms, which open a budget and change one.
import drafts
import editing { Draft }
import icons { Icon }
import router
import extra/sortable { Sortable }
import ../../share/limits
import ../../share/proposal { Category, LimitEntry, Proposal, max_categories, min_categories }
import ../../src/treasury
import ./layout { Field, Shell }
import ./local_time { in_local_time }

view NewBudget() at "/budgets/new" in Shell {
  live suggested = await Server.treasury.suggested_categories()
  var draft = Draft<Proposal>.blank().preset((edit new) => {
    new.categories.set(@suggested.categories)
    new.limits.set(@suggested.limits)
  })

  <title>"New budget"</title>
  <main class="flow medium">
    <hgroup>
      <h1>"New budget"</h1>
      <p>"Say how much there is and where it can go. Each member then divides it their own way."</p>
    </hgroup>
    <form
      class="card"
      edits={edit @draft}
      key={1}
      on.submit={
        id = await Server.treasury.open(form)
        router.push("/budgets/{id}")
      }
    >
      <ProposalFields draft={edit @draft}/>
      <drafts.Autosave name="budget"/>
      <footer>
        <button class="primary">"Open the budget"</button>
        <button
          type="button"
          on.click={
            form.reset()
            router.push("/")
          }
        >
          "Cancel"
        </button>
      </footer>
    </form>
  </main>
}

view EditBudget(id: Text) at "/budgets/{id}/edit" in Shell {
  live saved = await Server.treasury.to_edit(id)
  var draft = Draft.of(@saved)

  <title>"Edit budget"</title>
  <main class="flow medium">
    <h1>"Edit budget"</h1>
    <form
      class="card"
      edits={edit @draft}
      key={id}
      on.submit={
        await Server.treasury.change(id, form) catch refusal { fail in_local_time(refusal) }
        router.push("/budgets/{id}")
      }
    >
      <ProposalFields draft={edit @draft}/>
      if @draft.value() is some(edited) and set_aside_warning(@saved, edited) is some(warning) {
        <p class="alert warning" role="status">
          "{warning} They get up to 48 hours for that before the budget can close."
        </p>
      }
      <drafts.Autosave name="budget"/>
      <footer>
        <button class="primary">"Save changes"</button>
        <button
          type="button"
          on.click={
            form.reset()
            router.push("/budgets/{id}")
          }
        >
          "Cancel"
        </button>
      </footer>
    </form>
  </main>
}

// Whatever a kept division's limits allowed, the saved ones do too, so those are all that's needed.
fn set_aside_warning(saved: Proposal, edited: Proposal) -> Text? {
  if not edited.has_same_pot_and_categories(saved) {
    return "This changes the pot or its categories, so any division that's already in will be set aside until its member hands in a new one."
  }

  if limits.rules_nothing_out(saved.pot, saved.all_limits(), edited.all_limits()) { return none }
  "This tightens the limits, so any division that was handed in under looser ones will be set aside, whatever its amounts, until its member hands in a new one."
}

view ProposalFields(edit draft: Draft<Proposal>) {
  <Field label="Title" placeholder="Next season" value={edit @draft.title} required/>
  <div class="columns">
    <Field label="Pot in dollars" inputmode="numeric" value={edit @draft.pot} required/>
    <Field label="Deadline (optional)" type="datetime-local" value={edit @draft.closes_at}/>
  </div>
  <div><label>"Note to members (optional)" <textarea value={edit @draft.note}/></label></div>
  <fieldset name="categories">
    <legend>"Categories"</legend>
    <CategoryFields draft={edit @draft}/>
  </fieldset>
}

view CategoryFields(edit draft: Draft<Proposal>) {
  live ids = @draft.categories.filter_map(category => category.id.value())

  fn move_category(move: sortable.Move<Int>) {
    moved = @draft.categories.remove(move.from.index)
    @draft.categories.insert(move.to.index, moved)
  }

  fn remove_limits(id: Int) {
    @draft.limits.retain(entry => entry.category_id.value() != id)
  }

  <Sortable
    items={@ids}
    id={id => id}
    name={id => @draft.categories.first_where(it => it.id.value() == id)?.name.text() else ""}
    label="Categories"
    by_handle_only
    on.move={move_category(value)}
  >
    view row(id) {
      if @ids.find(id) is some(i) {
        entry = @draft.limits.find_where(it => it.category_id.value() == id)
        <CategoryRow
          category={edit @draft.categories[i]}
          number={i + 1}
          may_remove={@ids.size > min_categories}
          on.remove={
            remove_limits(id)
            _ = @draft.categories.remove(i)
          }
        >
          <button
            type="button"
            class="ghost small limits-switch"
            class.is-on={entry is not none}
            aria-label="{if entry is none { "Set" } else { "Remove" }} limits for category {i + 1}"
            on.click={
              if entry is none {
                @draft.limits.add().category_id.set(id)
              } else {
                remove_limits(id)
              }
            }
          >
            if entry is none { <Icon name={icons.plus}/>"Limits" } else { "Remove limits" }
          </button>
          if entry is some(at) {
            <LimitFields entry={edit @draft.limits[at]} number={i + 1}/>
          }
        </CategoryRow>
      }
    }
  </Sortable>
  <div class="row">
    <button
      type="button"
      disabled={@ids.size >= max_categories}
      on.click={@draft.categories.add().id.set(Random.below(1 << 50))}
    >
      <Icon name={icons.plus}/>
      "Add a category"
    </button>
    <small class="muted">
      "If two tie for a spare dollar, the one that's listed first gets it."
    </small>
  </div>
}

view CategoryRow(
  edit category: Draft<Category>,
  number: Int,
  may_remove: Bool,
  on.remove,
  children: view(),
) {
  <div class="category-fields">
    <div class="category-name">
      <input
        aria-label="Name of category {number}"
        placeholder="Name"
        value={edit @category.name}
        required
      />
    </div>
    <div class="category-note">
      <input
        aria-label="Note on category {number}"
        placeholder="What it covers (optional)"
        value={edit @category.note}
      />
    </div>
    children()
    <button
      type="button"
      class="ghost icon remove"
      aria-label="Remove category {number}"
      disabled={not may_remove}
      on.click={on.remove()}
    >
      <Icon name={icons.x}/>
    </button>
  </div>
}

view LimitFields(edit entry: Draft<LimitEntry>, number: Int) {
  <div class="limit-fields">
    <Field
      label="Least in dollars"
      aria-label="Least for category {number}"
      inputmode="numeric"
      placeholder="None"
      value={edit @entry.least}
    />
    <Field
      label="Most in dollars"
      aria-label="Most for category {number}"
      inputmode="numeric"
      placeholder="None"
      value={edit @entry.most}
    />
    <small class="muted">
      if @entry.most.value() is some(most) and (@entry.least.value() else 0) == most {
        "A fixed cost"
      } else {
        "Make them equal for a fixed cost."
      }
    </small>
  </div>
}
