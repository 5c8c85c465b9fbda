// What a treasurer puts to the club: a pot, and the categories that it can go to. A form shows the
// message that follows each `where`.

pub const max_pot = 1_000_000_000
pub const min_categories = 2
pub const max_categories = 24

pub type Pot = Int where 1 <= it <= max_pot, "Enter whole dollars, from 1 to 1,000,000,000."
pub type Dollars = Int where 0 <= it <= max_pot, "Enter whole dollars, from 0 up to the pot."

pub type Title = Text
  where not it.is_blank() and it.char_count() <= 80, "Enter a title of up to 80 characters."

pub type CategoryName = Text
  where not it.is_blank() and it.char_count() <= 40, "Enter a name of up to 40 characters."

pub type Note = Text where it.char_count() <= 300, "Keep this to 300 characters."

// `id` stays the same when a category is renamed or moved.
pub data Category { key id: Int, name: CategoryName, note: Note = "" }

pub type Categories = List<Category>
  where min_categories <= it.size <= max_categories, "List from 2 to 24 categories."

// With no `closes_at`, a budget stays open until a treasurer closes it.
pub data Proposal {
  title: Title,
  note: Note = "",
  pot: Pot,
  categories: Categories,
  closes_at: Moment? = none,
}

pub fn Proposal.is_overdue(self, now: Moment) -> Bool { @closes_at is some(end) and end <= now }

// Whether a division that was written for one still means the same for the other. The order of the
// categories matters, since it settles ties.
pub fn Proposal.asks_the_same(self, other: Proposal) -> Bool {
  spec has_same_categories = @categories.size == other.categories.size
    and every i, category in @categories {
      category.id == other.categories[i].id and category.name == other.categories[i].name
    }

  claim result == (@pot == other.pot and has_same_categories)

  @pot == other.pot
    and @categories.map(it => it.id) == other.categories.map(it => it.id)
    and @categories.map(it => it.name) == other.categories.map(it => it.name)
}
