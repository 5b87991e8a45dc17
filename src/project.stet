// A proposal that residents can vote for. The ranges are checked once, where a value is read from
// a client or from the disk.
import ./amount { dollars }
import ./typed { is_safe_to_print }

pub const max_projects = 100
pub const max_dollars = 1_000_000_000_000

pub type ProjectNumber = Int where 1 <= it <= max_projects
pub type Dollars = Int where 1 <= it <= max_dollars  // Whole New Taiwan dollars.
pub type Title = Text where it.size <= 300 and not it.is_empty() and is_safe_to_print(it)
pub type Description = Text where it.size <= 3_000 and is_safe_to_print(it)

pub data Project { number: ProjectNumber, cost: Dollars, title: Title, description: Description }

// Such as "#3 Benches, NT$5,000".
pub fn Project.priced(self) -> Text { "#{@number} {@title}, {dollars(@cost)}" }

expect Title.of("榕樹下的長椅") is not none
expect Title.of("") is none
expect Title.of("Benches\u{1b}[2J") is none
expect Description.of("Two\rlines") is none
