// What the analyst has found on paper. Records and batches are named by their positions.

pub data Answer { batch: Size, record: Size, belongs: Bool }

pub type Answers {
  pub readonly confirmed_to: Map<Size, Size> = Map(),  // from a record to its batch
  pub readonly ruled_out: Set<(Size, Size)> = Set(),   // a batch, and a record
}
  claim every record, batch in @confirmed_to { not @ruled_out.has((batch, record)) }

// The earlier answer that a new one disagrees with.
pub type Disagreement = confirmed_to(batch: Size) | ruled_out

pub fn Answers.new() -> Answers { Answers {} }

pub fn Answers.confirms(self, batch: Size, record: Size) -> Bool {
  @confirmed_to.get(record) == batch
}

pub fn Answers.excludes(self, batch: Size, record: Size) -> Bool {
  (@confirmed_to.get(record) else batch) != batch or @ruled_out.has((batch, record))
}

pub fn Answers.leaves_open(self, batch: Size, record: Size) -> Bool {
  not @confirms(batch, record) and not @excludes(batch, record)
}

pub fn Answers.add(edit self, answer: Answer) {
  // It's refused just when it disagrees with an earlier answer about the same record.
  claim fails
    == if answer.belongs {
      (old self).excludes(answer.batch, answer.record)
    } else {
      (old self).confirms(answer.batch, answer.record)
    }

  // Otherwise it's kept, and no other answer is lost or made up.
  claim every record: Size {
    is_new = succeeds and answer.belongs and record == answer.record
    @confirmed_to.get(record)
      == if is_new { some(answer.batch) } else { (old @confirmed_to).get(record) }
  }

  claim every pair: (Size, Size) {
    is_new = succeeds and not answer.belongs and pair == (answer.batch, answer.record)
    @ruled_out.has(pair) == (is_new or (old @ruled_out).has(pair))
  }

  Answer { batch, record, belongs } = answer
  if @confirmed_to.get(record) is some(owner) and belongs != (owner == batch) {
    fail Disagreement.confirmed_to(owner)
  }

  if not belongs {
    @ruled_out.add((batch, record))
  } else if @ruled_out.has((batch, record)) {
    fail Disagreement.ruled_out
  } else {
    @confirmed_to[record] = batch
  }
}
