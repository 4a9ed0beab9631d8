// The outlines in one tab's box. All tabs store theirs in one place, and none may overwrite what it
// hasn't shown her.

// Anything longer was pasted from somewhere else, and would crowd her tracing out of storage.
const longest_draft = 200_000

// `seen` is the stored text that this box last showed. If `text` differs from that, it couldn't be
// stored, and this tab has the only copy.
pub data Draft { text: Text = "", seen: Text = "" }

// Takes up what's stored, unless that would lose the only copy.
pub fn Draft.follow(edit self, stored: Str) {
  claim @text == if old @text == old @seen { stored } else { old @text }
  claim @seen == old @seen or @seen == @text

  if @text == @seen or @text == stored { self = Draft { text: stored, seen: stored } }
}

// She has changed the box to `typed`. Returns what to store in place of `stored`, if anything.
pub fn Draft.change(edit self, typed: Str, stored: Str) -> Text? {
  spec is_unseen = stored != old @seen and not stored.is_blank()

  claim if is_unseen and result is some(kept) { kept.starts_with(stored) and @text == kept }
  claim if is_unseen and result is none { @seen == old @seen }
  claim typed.is_blank() or @text.ends_with(typed)
  claim if not is_unseen {
    @text == typed and result == if typed.size <= 200_000 { typed } else { "" }
  }

  @text = typed
  if stored == @seen or stored.is_blank() {
    @seen = stored
    return if typed.size <= longest_draft { typed } else { "" }
  }

  both: Text = if typed.is_blank() { stored } else { "{stored}\n{typed}" }
  if both.size > longest_draft { return none }
  self = Draft { text: both, seen: stored }
  both
}
