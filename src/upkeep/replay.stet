// Builds a register by applying a history's events in turn.
part of register

// Applies the events up to the end of the day `on`, and ignores later ones.
pub fn replay(rules: Rules, history: [Event], on: Date) -> Register {
  claim never panics
  claim if succeeds {
    result.on == on
      and result.rules == rules
      and every name: Name, frequency: Mhz { result.matches_history(history, name, frequency) }
  }

  claim if succeeds {
    result.has_positions_of(history) and result.has_agreements_of(history)
  }

  claim if succeeds {
    result.has_holdings_of(history) and has_terms(rules.deadlines, history, on)
  }

  claim if succeeds {
    every event in history { on < event.date() or rules.allow(event) }
  }

  claim if succeeds {
    every index, event in history {
      on < event.date() or not is_mistake(rules.deadlines, history, index)
    }
  }

  var register = Register { rules, on }
  order = in_order_of_effect(history, on)
  additions = Additions.new(history)
  proof starts_on_track(register, history, order)
  for at, index in order {
    invariant every name: Name, frequency: Mhz {
      if register.priority(name, frequency) is some(date) {
        any done in order[..at] {
          history[done].files(name, frequency) and history[done].date() == date
        }
      } else {
        every done in order[..at] { not history[done].files(name, frequency) }
      }
    }

    invariant every name: Name, position: Longitude {
      (register.position(name) == position)
        == any done in order[..at] { history[done].places(name, position) }
    }

    invariant every a: Name, b: Name, frequency: Mhz, since: Date {
      register.have_agreed(a, b, frequency, since) == any done in order[..at] {
        history[done].agrees(a, b, frequency) and since <= history[done].date()
      }
    }

    // The fleet and the slices are as the events so far leave them. proofs/track.stet has a lemma
    // for each step below.
    invariant register.has_satellites_of(history, order[..at]) and register.is_up_to_date()

    // Each frequency is where following it a day at a time would have it by now.
    invariant register.is_on_track(history, next_date(history, order, at, on), order[..at])
    invariant every done in order[..at] { rules.deadlines.terms(history[done].date()) is not none }
    invariant every done in order[..at] { rules.allow(history[done]) }
    invariant every done in order[..at] { not is_mistake(rules.deadlines, history, done) }

    // The fleet knows which satellites have arrived so far today.
    invariant register.has_arrivals_of(history, order[..at], next_date(history, order, at, on))

    // Moves are only left unfinished in the middle of their turn.
    invariant register.moved.is_empty()
      or (0 < at < order.size
        and history[order[at]].is_move()
        and history[order[at]].date() == history[order[at - 1]].date())

    spec before = register
    event = history[index]
    date = event.date()
    terms = rules.deadlines.terms(date)
      else fail Refusal { index, date, problem: :past_the_calendar }
    register.record(event, terms, additions) catch problem { fail Refusal { index, date, problem } }

    proof next_in_order(history, on, order, at)
    proof arrival_is_no_mistake(before, history, additions, order[..at], index)
    proof departure_is_no_mistake(before, register, history, order[..at], index)
    proof extension_is_no_mistake(before, history, order[..at], index)
    proof satellites_follow(before, register, history, order[..at], index)
    proof record_stays_on_track(before, register, history, order[..at], index, terms)
    prove order[..at + 1] == order[..at] + [index]
    spec recorded = register

    is_turn_over = at + 1 == order.size or history[order[at + 1]].turn() != event.turn()
    if is_turn_over {
      register.finish_moves(terms)
      proof moves_are_done(history, on, order, at)
      proof moves_stay_on_track(recorded, register, history, order[..at + 1], terms)
    }

    proof days_between(history, on, order, at)
    proof time_stays_on_track(
      register,
      history,
      order[..at + 1],
      date,
      next_date(history, order, at + 1, on),
    )
  }

  proof ends_on_track(register, history, order)
  register
}

// Returns the indexes of the events up to that day.
fn in_order_of_effect(history: [Event], on: Date) -> List<Int> {
  claim is_in_order_of_effect(history, on, result)

  var indexes = List.filled_by(history.size, index => index)
  indexes.retain(index => history[index].date() <= on)
  indexes.sort_by(index => history[index].turn())
  indexes
}

fn Register.record(edit self, event: Event, terms: Terms, additions: Additions) {
  claim @on == old @on and @rules == old @rules
  claim if succeeds { @is_dated_by(old self, event, terms.today) }
  claim if succeeds {
    every name: Name, position: Longitude {
      (@position(name) == position)
        == ((old self).position(name) == position or event.places(name, position))
    }
  }

  claim if succeeds {
    every a: Name, b: Name, frequency: Mhz, since: Date {
      @have_agreed(a, b, frequency, since)
        == ((old self).have_agreed(a, b, frequency, since)
          or (event.agrees(a, b, frequency) and since <= event.date()))
    }
  }

  claim if succeeds { @is_amended_by(old self, event, terms) }
  claim if succeeds { @is_moved_by(old self, event) and @rules.allow(event) }
  claim if succeeds and (old self).is_up_to_date() { @is_up_to_date() }
  claim if not event.is_move() { identical(@moved, old @moved) }
  claim if succeeds { @has_noted_arrivals(old self, event) }
  claim if succeeds and event is :arrive(arrival) { (old self).has_use_for(arrival, additions) }
  claim if succeeds and event is :extend(extension) {
    not (old self).is_too_late(extension, terms.today)
  }

  match event {
    :file(submission) => @file(submission, terms)
    :amend(amendment) => @amend(amendment, terms)
    :agree(agreement) => @agree(agreement)
    :arrive(arrival) => @arrive(arrival, additions)
    :leave(departure) => @moved.extend(@fleet.leave(departure))
    :extend(extension) => @extend(extension, terms)
  }
}

fn Register.file(edit self, submission: Submission, terms: Terms) {
  if @filings.has(submission.filing) { fail Problem.already_filed(submission.filing) }
  check_spacing_covers(@rules, submission.bands)

  var filing = Filing.new(submission.position)
  filing.add(submission.bands, terms)
  @filings[submission.filing] = filing
}

fn Register.amend(edit self, amendment: Amendment, terms: Terms) {
  edit filing = @filings.get(amendment.filing) else fail Problem.unknown_filing(amendment.filing)
  check_spacing_covers(@rules, amendment.add)
  check_withdrawal(filing, amendment)

  filing.withdraw(amendment.withdraw, terms.today)
  filing.add(amendment.add, terms)
}

fn Register.agree(edit self, agreement: Agreement) {
  for name in [agreement.filing, agreement.neighbor] {
    if not @filings.has(name) { fail Problem.unknown_filing(name) }
  }

  if agreement.filing == agreement.neighbor { fail Problem.agrees_with_itself(agreement.filing) }
  @agreements.get_or_insert(pair(agreement.filing, agreement.neighbor), []).push(agreement)
}

// The bands are checked last, so that a satellite which hasn't left is the mistake that's named.
// That leaves nothing to undo, since a refusal discards the whole register.
fn Register.arrive(edit self, arrival: Arrival, additions: Additions) {
  filing = @filings.get(arrival.filing) else fail Problem.unknown_filing(arrival.filing)
  @fleet.arrive(arrival, filing.position)
  @moved.add(arrival.filing)
  check_arrival(filing, arrival, additions.on(arrival.filing, arrival.date))
}

fn Register.extend(edit self, extension: Extension, terms: Terms) {
  edit filing = @filings.get(extension.filing) else fail Problem.unknown_filing(extension.filing)
  bands = check_extension(filing, extension, terms.today)

  filing.extend(bands, terms.today, extension.until)
}

// Slices only see the outcome of a day's moves, so that a handover on one day leaves no gap.
fn Register.finish_moves(edit self, terms: Terms) {
  claim @on == old @on and @rules == old @rules and identical(@agreements, old @agreements)
  claim identical(@fleet, old @fleet) and @moved.is_empty()
  claim @shows_moves_of(old self, terms)
  claim if (old self).is_up_to_date() { @is_up_to_date() }
  claim every name: Name { @position(name) == (old self).position(name) }
  claim every name: Name, frequency: Mhz {
    @priority(name, frequency) == (old self).priority(name, frequency)
  }

  names = replace(edit @moved, Set())
  for moved in names {
    invariant every name: Name, frequency: Mhz {
      was = (old self).holding(name, frequency)
      @holding(name, frequency)
        == if names.has(name) and not _rest.has(name) {
          served(was, terms, @fleet.serves(name, frequency))
        } else {
          was
        }
    }

    invariant every name: Name, frequency: Mhz {
      @is_served(name, frequency)
        == if names.has(name) and not _rest.has(name) {
          @fleet.serves(name, frequency)
        } else {
          (old self).is_served(name, frequency)
        }
    }

    invariant every name: Name { @position(name) == (old self).position(name) }
    invariant every name: Name, frequency: Mhz {
      @priority(name, frequency) == (old self).priority(name, frequency)
    }

    @filings[moved].serve(@fleet.bands_for(moved), terms)
  }
}
