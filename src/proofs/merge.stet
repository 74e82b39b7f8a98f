// The steps from what a Form claims of each record to what `merge` claims of the list.
part of merge

// The block has the text whole, at the largest of the form's sizes that fits.
spec fn Form.is_best(self, block: Block, text: [Passage]) -> Bool {
  opaque
  least = @sizes.last() else return false
  block.is_setting_of(text, @frame, least) and @sizes.has(block.size) and every size in @sizes {
    size <= block.size or not typeset.can_fit(text, @frame, Scale { label: size, smallest: least })
  }
}

// Whether that's a true reason to turn the text down.
spec fn Form.is_reason(self, problem: typeset.Problem, text: [Passage]) -> Bool {
  opaque
  least = @sizes.last() else return false
  problem.is_true_of(text, every size in @sizes {
    not typeset.can_fit(text, @frame, Scale { label: size, smallest: least })
  })
}

spec fn Form.has_best_labels(self, outcome: Outcome, cells: [Text]) -> Bool {
  every number in 1..=outcome.count() {
    if @template.merge(cells, Numbering { number, copies: outcome.count() }) returns text {
      outcome.label(number) is some(block) and @is_best(block, text)
    }
  }
}

// What holds of the form's sizes holds of those that the layout allows.
proof fn sizes_are_allowed(form: Form, wanted: Layout) {
  require form.sizes.last() == wanted.smallest_size
  require every size: Points { form.sizes.has(size) == wanted.allows(size) }
  claim every text: List<Passage> {
    every block: Block {
      if form.is_best(block, text) { is_best_label(block, text, wanted, form.frame) }
    }
  }

  claim every text: List<Passage> {
    every problem: typeset.Problem {
      if form.is_reason(problem, text) {
        problem.is_true_of(text, fits_at_no_size(text, wanted, form.frame))
      }
    }
  }
}

// The first label's block is the best for the others too, if they have the same text.
proof fn first_block_suits_all(form: Form, cells: [Text], copies: Copies, block: Block) {
  spec first = Numbering { number: 1, copies }

  require not form.template.shows_number()
  require form.is_best(block, form.template.merge(cells, first))

  claim every number in 1..=copies {
    if form.template.merge(cells, Numbering { number, copies }) returns text {
      form.is_best(block, text)
    }
  } by {
    // The prover can do without this step, but it's the reason that the texts are the same.
    template.labels_are_alike(form.template, cells, first, Numbering { number, copies })
  }
}

proof fn gets_no_more_than_asked(outcomes: [Outcome], rows: [Record], form: Form) {
  require outcomes.size == rows.size
  require every at, record in rows { outcomes[at].count() <= form.labels_asked(record) }
  decreases rows.size
  claim outcomes.sum(outcome => outcome.count()) <= rows.sum(record => form.labels_asked(record))

  if rows.size > 0 {
    gets_no_more_than_asked(outcomes[..rows.size - 1], rows[..rows.size - 1], form)
  }
}
