// Lemmas for the claims of src/arriving.stet.
part of arriving

// Restates the missing parts in terms of the entries, as src/rules.stet has it.
pub proof fn remainders_are_missing(held: [Entry], gathered: [Recording], missing: [Span]) {
  require every recording in gathered { recordings.is_whole(held, recording) }
  require recordings.know_their_ends(held, gathered), recordings.has_every_source(held, gathered)
  require are_remainders(gathered, missing)
  claim are_missing_parts_of(held, missing)
}
