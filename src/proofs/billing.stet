// A lemma about the totals by term.
part of billing

proof fn has_each_key_once(entries: [MapEntry<Term, TermTotal>]) {
  require every entry in entries { entry.value.term == entry.key }
  require every i in 0..entries.size {
    every j in 0..i { entries[i].key != entries[j].key }
  }

  claim every term: Term {
    entries.map(entry => entry.value).count(total => total.term == term)
      == if entries.any(entry => entry.key == term) { 1 } else { 0 }
  }

  if not entries.is_empty() { has_each_key_once(entries[..entries.size - 1]) }
}
