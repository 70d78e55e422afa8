// The words for limits that came back, which a history and the cause of a reopening both use.
import locale
import ./ranges { Range }

// What the lead did, as it follows their name. Each range comes with its holder's name.
pub fn in_words(limits: [(Text, Range)], by_restoring: Bool, unit: Str) -> Text {
  whose = locale.list(
    limits.map(((holder, range)) => Text("{holder}'s limits of {range.in_words(unit)}"))
  )
  if by_restoring { "restored it, which brought back {whose}" } else { "brought back {whose}" }
}
