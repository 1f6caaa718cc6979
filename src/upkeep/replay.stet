// Builds a register by applying a history's events in turn.
part of register

// Applies the events up to the end of the day `on`, and ignores later ones.
pub fn replay(rules: Rules, history: [Event], on: Date) -> Register {
  claim never panics
  claim if succeeds {
    result.on == on and result.rules == rules and result.is_replay_of(history)
  }

  claim if succeeds { is_acceptable(rules, history, on) }

  var register = Register { rules, on }
  order = in_order_of_effect(history, on)
  additions = Additions.new(history)
  proof replay_begins(register, history, order)
  for at, index in order {
    // The register is as the events so far leave it. The lemmas are in proofs/replay.stet.
    invariant register.has_replayed(history, order, at)

    spec before = register
    event = history[index]
    date = event.date()
    terms = rules.deadlines.terms(date)
      else fail Refusal { index, date, problem: :past_the_calendar }
    register.record(event, terms, additions) catch problem { fail Refusal { index, date, problem } }

    spec recorded = register
    is_turn_over = at + 1 == order.size or history[order[at + 1]].turn() != event.turn()
    if is_turn_over { register.finish_moves(terms) }
    proof replay_continues(before, recorded, register, history, additions, order, at, terms)
  }

  proof replay_ends(register, history, order)
  register
}

// Returns the indexes of the events up to that day.
fn in_order_of_effect(history: [Event], on: Date) -> List<Int> {
  claim is_in_order_of_effect(history, on, result)

  var indexes = List.filled_by(history.size, index => index)
  indexes.retain(index => history[index].date() <= on)
  indexes.sort_by(index => history[index].turn())
  indexes
}

fn Register.record(edit self, event: Event, terms: Terms, additions: Additions) {
  claim @on == old @on and @rules == old @rules
  claim if not event.is_move() { identical(@moved, old @moved) }
  claim if succeeds { @has_recorded(old self, event, terms, additions) }

  match event {
    :file(submission) => @file(submission, terms)
    :amend(amendment) => @amend(amendment, terms)
    :agree(agreement) => @agree(agreement)
    :arrive(arrival) => @arrive(arrival, additions)
    :leave(departure) => @moved.extend(@fleet.leave(departure))
    :extend(extension) => @extend(extension, terms)
  }
}

fn Register.file(edit self, submission: Submission, terms: Terms) {
  if @filings.has(submission.filing) { fail Problem.already_filed(submission.filing) }
  check_spacing_covers(@rules, submission.bands)

  var filing = Filing.new(submission.position)
  filing.add(submission.bands, terms)
  @filings[submission.filing] = filing
}

fn Register.amend(edit self, amendment: Amendment, terms: Terms) {
  edit filing = @filings.get(amendment.filing) else fail Problem.unknown_filing(amendment.filing)
  check_spacing_covers(@rules, amendment.add)
  check_withdrawal(filing, amendment)

  filing.withdraw(amendment.withdraw, terms.today)
  filing.add(amendment.add, terms)
}

fn Register.agree(edit self, agreement: Agreement) {
  for name in [agreement.filing, agreement.neighbor] {
    if not @filings.has(name) { fail Problem.unknown_filing(name) }
  }

  if agreement.filing == agreement.neighbor { fail Problem.agrees_with_itself(agreement.filing) }
  @agreements.get_or_insert(pair(agreement.filing, agreement.neighbor), []).push(agreement)
}

// The bands are checked last, so that a satellite which hasn't left is the mistake that's named.
// That leaves nothing to undo, since a refusal discards the whole register.
fn Register.arrive(edit self, arrival: Arrival, additions: Additions) {
  filing = @filings.get(arrival.filing) else fail Problem.unknown_filing(arrival.filing)
  @fleet.arrive(arrival, filing.position)
  @moved.add(arrival.filing)
  check_arrival(filing, arrival, additions.on(arrival.filing, arrival.date))
}

fn Register.extend(edit self, extension: Extension, terms: Terms) {
  edit filing = @filings.get(extension.filing) else fail Problem.unknown_filing(extension.filing)
  bands = check_extension(filing, extension, terms.today)

  filing.extend(bands, terms.today, extension.until)
}

// Slices only see the outcome of a day's moves, so that a handover on one day leaves no gap.
fn Register.finish_moves(edit self, terms: Terms) {
  claim @has_finished_moves(old self, terms)

  names = replace(edit @moved, Set())
  for moved in names {
    invariant every name: Name, frequency: Mhz {
      was = (old self).holding(name, frequency)
      @holding(name, frequency)
        == if names.has(name) and not _rest.has(name) {
          served(was, terms, @fleet.serves(name, frequency))
        } else {
          was
        }
    }

    invariant every name: Name, frequency: Mhz {
      @is_served(name, frequency)
        == if names.has(name) and not _rest.has(name) {
          @fleet.serves(name, frequency)
        } else {
          (old self).is_served(name, frequency)
        }
    }

    invariant every name: Name { @position(name) == (old self).position(name) }
    invariant every name: Name, frequency: Mhz {
      @priority(name, frequency) == (old self).priority(name, frequency)
    }

    @filings[moved].serve(@fleet.bands_for(moved), terms)
  }
}
