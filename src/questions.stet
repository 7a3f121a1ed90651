// Chooses what's worth looking up in the archive next, and writes it as a sheet to fill in.
import big { Nat }
import csv
import ./books { Books }
import ./reconcile { Explanations, Reconciliation }

// `if_yes` and `if_no` count the batch's remaining explanations with and without the record.
data Question { batch: Size, record: Size, if_yes: Nat, if_no: Nat }

pub fn render(books: Books, found: Reconciliation) -> Text {
  var sheet = csv.Writer.for_programs(',', line_ending: :lf)
  sheet.write_row(["batch", "record", "date", "amount", "if_yes", "if_no", "belongs"])
  for question in choose(books, found) {
    names = books.cells_naming(question.batch, question.record)
    sheet.write_row(names + [question.if_yes.decimal(), question.if_no.decimal(), ""])
  }

  sheet.take_text()
}

// It's about one of the batch's candidates, and has the counts that were found for that.
spec fn Question.is_true_to(self, found: Reconciliation) -> Bool {
  found.findings.get(@batch) is some(finding)
    and finding.candidates.has(@record)
    and finding.outcome is :counted(explanations)
    and explanations.uses.get(@record) == @if_yes
    and @if_no.value() == explanations.count.value() - @if_yes.value()
}

spec fn Question.is_unanswered(self, books: Books) -> Bool {
  not books.answers.confirmed_to.has(@record) and not books.answers.ruled_out.has((@batch, @record))
}

fn choose(books: Books, found: Reconciliation) -> List<Question> {
  claim every question in result { question.is_true_to(found) }

  // No way of answering them can disagree with an earlier answer, or with itself.
  claim every question in result { question.is_unanswered(books) }
  claim every j in 0..result.size {
    every i in 0..j { result[i].record != result[j].record }
  }

  var picks = List<Question>(), askers = Map<Size, Size>()
  for at, batch in books.batches {
    invariant every pick in picks {
      pick.batch < at and pick.is_true_to(found) and pick.is_unanswered(books)
    }

    invariant every j in 0..picks.size {
      every i in 0..j { picks[i].batch < picks[j].batch }
    }

    if found.status(at) is not :ambiguous { continue }
    pick = best_question(books, found, at)
    if askers.get(pick.record) is not some(other) or batch.id < books.batches[other].id {
      askers[pick.record] = at
    }

    picks.push(pick)
  }

  picks.filter(pick => askers.get(pick.record) == pick.batch)
}

fn best_question(books: Books, found: Reconciliation, batch: Size) -> Question {
  claim result.batch == batch and result.is_true_to(found) and result.is_unanswered(books)

  finding = found.findings[batch]
  :counted(explanations) = finding.outcome else panic("an ambiguous batch has been counted")
  var best: Question? = none
  for record in finding.candidates {
    if found.verdict(books.answers, batch, record) is not :may { continue }
    question = Question.about(explanations, batch, record)
    if best is not some(other) or question.is_better_than(other, books) { best = question }
  }

  best else panic("two explanations differ in some record")
}

fn Question.about(explanations: Explanations, batch: Size, record: Size) -> Question {
  if_yes = explanations.uses.get(record) else panic("the record may belong")
  if_no = explanations.count.checked_sub(if_yes) else panic("a record is in at most every one")
  Question { batch, record, if_yes, if_no }
}

// Texts compare by their UTF-8 bytes, which is the order of their code points.
fn Question.is_better_than(self, other: Question, books: Books) -> Bool {
  order = @gap().compare(other.gap())
  order < 0 or order == 0 and books.records[@record].id < books.records[other.record].id
}

fn Question.gap(self) -> Nat { @if_yes.to_integer().sub(@if_no.to_integer()).magnitude }
