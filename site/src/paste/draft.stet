// The outlines in one tab's box. All tabs store theirs in one place, and none may overwrite what it
// hasn't shown her.

// Anything longer was pasted from somewhere else, and would crowd her tracing out of storage.
const longest_draft = 200_000

// `seen` is the stored text that this box last showed. If `text` differs from that, it couldn't be
// stored, and this tab has the only copy.
pub type Draft { pub readonly text: Text, seen: Text }

pub fn Draft.new(stored: Str) -> Draft { Draft { text: stored, seen: stored } }

// Takes up what's stored, unless that would lose the only copy.
pub fn Draft.follow(edit self, stored: Str) {
  claim @text == if old @text == old @seen { stored } else { old @text }
  claim @seen == old @seen or @seen == @text

  if @text == @seen or @text == stored { self = Draft(stored) }
}

fn Draft.has_missed(self, stored: Str) -> Bool { stored != @seen and not stored.is_blank() }

// What to store in place of `stored`, if anything, when she changes the box to `typed`.
pub fn Draft.to_store(self, typed: Str, stored: Str) -> Text? {
  spec is_unseen = stored != @seen and not stored.is_blank()

  claim if is_unseen and result is some(kept) { kept.starts_with(stored) }
  claim if not is_unseen {
    result == if typed.size <= 200_000 { typed } else { "" }
  }

  if not @has_missed(stored) {
    return if typed.size <= longest_draft { typed } else { "" }
  }

  both: Text = if typed.is_blank() { stored } else { "{stored}\n{typed}" }
  if both.size <= longest_draft { both } else { none }
}

// She has changed the box to `typed`. `was_stored` says whether `to_store`'s text has now taken the
// place of `stored`.
pub fn Draft.change(edit self, typed: Str, stored: Str, was_stored: Bool) {
  spec is_unseen = stored != old @seen and not stored.is_blank()
  spec to_store = (old self).to_store(typed, stored)

  claim if is_unseen and to_store is some(kept) { @text == kept }
  claim if is_unseen and to_store is none { @seen == old @seen }
  claim typed.is_blank() or @text.ends_with(typed)
  claim if not is_unseen { @text == typed }
  claim if to_store is some(kept) {
    @seen == if was_stored { kept } else { stored }
  }

  kept = @to_store(typed, stored) else {
    @text = typed
    return
  }

  @text = if @has_missed(stored) { kept } else { typed }
  @seen = if was_stored { kept } else { stored }
}
