// What a treasurer puts to the club: a pot, and the categories that it can go to. A form shows the
// message that follows each `where`.
import ./limits { Limits }

pub const max_pot = 1_000_000_000
pub const min_categories = 2
pub const max_categories = 24

pub type Pot = Int where 1 <= it <= max_pot, "Enter whole dollars, from 1 to 1,000,000,000."
pub type Dollars = Int where 0 <= it <= max_pot, "Enter whole dollars, from 0 up to the pot."
pub type Limit = Int where 0 <= it <= max_pot, "Enter whole dollars, from 0 to 1,000,000,000."

pub type Title = Text
  where not it.is_blank() and it.char_count() <= 80, "Enter a title of up to 80 characters."

pub type CategoryName = Text
  where not it.is_blank() and it.char_count() <= 40, "Enter a name of up to 40 characters."

pub type Note = Text where it.char_count() <= 300, "Keep this to 300 characters."

// `id` stays the same when a category is renamed or moved.
pub data Category { key id: Int, name: CategoryName, note: Note = "" }

pub type Categories = List<Category>
  where min_categories <= it.size <= max_categories, "List from 2 to 24 categories."

// A category's limits as a treasurer entered them. They aren't fields of Category, since a browser
// only puts a half-written form back if its rows still have the fields that they had.
pub data LimitEntry { key category_id: Int, least: Limit? = none, most: Limit? = none }

// With no `closes_at`, a budget stays open until a treasurer closes it.
pub data Proposal {
  title: Title,
  note: Note = "",
  pot: Pot,
  categories: Categories,
  closes_at: Moment? = none,
  limits: List<LimitEntry> = [],
}

pub fn Proposal.entry_for(self, category: Category) -> LimitEntry {
  @limits.first_where(it => it.category_id == category.id)
    else LimitEntry { category_id: category.id }
}

// Each category's limits, in order.
pub fn Proposal.all_limits(self) -> List<Limits> {
  claim result.size == @categories.size
  claim every i, category in @categories {
    if any entry in @limits { entry.category_id == category.id } {
      any entry in @limits {
        entry.category_id == category.id
          and result[i].least == (entry.least else 0)
          and result[i].most == entry.most
      }
    } else {
      result[i].least == 0 and result[i].most is none
    }
  }

  @categories.map(category => {
    entry = @entry_for(category)
    Limits { least: entry.least else 0, most: entry.most }
  })
}

pub fn Proposal.is_overdue(self, now: Moment) -> Bool { @closes_at is some(end) and end <= now }

// Whether a division that was written for one still means the same for the other. The order of the
// categories matters, since it settles ties.
pub fn Proposal.has_same_pot_and_categories(self, other: Proposal) -> Bool {
  claim result == (@pot == other.pot and @has_same_categories(other))

  @pot == other.pot
    and @categories.map(it => it.id) == other.categories.map(it => it.id)
    and @categories.map(it => it.name) == other.categories.map(it => it.name)
}

pub fn Proposal.asks_the_same(self, other: Proposal) -> Bool {
  claim result
    == (@pot == other.pot and @has_same_categories(other) and @all_limits() == other.all_limits())

  @has_same_pot_and_categories(other) and @all_limits() == other.all_limits()
}

// ## What the claims mean

pub spec fn Proposal.has_same_categories(self, other: Proposal) -> Bool {
  @categories.size == other.categories.size and every i, category in @categories {
    category.id == other.categories[i].id and category.name == other.categories[i].name
  }
}

// Whether each category has an amount that's within its limits.
pub spec fn Proposal.allows(self, amounts: [Dollars]) -> Bool {
  amounts.size == @categories.size and every i, own in @all_limits() { own.allows(amounts[i]) }
}
