// Short ways to write a server's replies in tests. They're built as text, so that an entry can be
// malformed, or have fields that the program ignores.

// `own` authorizes exactly the route. Without it, `other` or `zero` would make the route conflict.
pub const route: Text = `{"block":"10.1.0.0/16","origin":64501}`
const dates = `"starts":"2027-01-01T00:00:00Z","expires":"2028-01-01T00:00:00Z"`
pub const own = with_fields(`{"block":"10.1.0.0/16","max_length":16,"origin":64501}`, dates)
pub const other = with_fields(`{"block":"10.0.0.0/8","max_length":8,"origin":64500}`, dates)
pub const zero = with_fields(`{"block":"10.0.0.0/8","max_length":8,"origin":0}`, dates)

pub fn with_fields(entry: Str, fields: Str) -> Text { entry.replace("\}", ",{fields}\}") }

// An entry is written just as it's shown, so it may be a number or some JSON.
fn array<T: Shown>(items: [T]) -> Text { "[{items.map(item => "{item}").join(",")}]" }

pub fn snapshot<T: Shown>(serial: Int, entries: [T], session: Str = "a") -> Text {
  "\{\"session\":\"{session}\",\"serial\":{serial},\"entries\":{array(entries)}\}"
}

pub fn change(serial: Int, removed: [Text] = [], added: [Text] = []) -> Text {
  "\{\"serial\":{serial},\"removed\":{array(removed)},\"added\":{array(added)}\}"
}

pub fn page(latest: Int, changes: [Text] = [], session: Str = "a") -> Text {
  "\{\"session\":\"{session}\",\"latest\":{latest},\"changes\":{array(changes)}\}"
}

// The replies of a server whose feed has no changes.
pub fn listing_of(entries: [Text]) -> List<Text> { [snapshot(1, entries), page(1)] }

// The pages after serial 1 of a feed that's still ahead when the ten extra rounds have run out.
pub fn growing_feed() -> List<Text> { List.filled_by(12, i => page(i + 3, [change(i + 2)])) }
