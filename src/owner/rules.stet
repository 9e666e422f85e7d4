// What `State.handle_at` claims of each request, under the numbers of the rules in NOTES.md. None
// of this is built.
part of owner

// One request and its reply. A function here that also needs the state afterwards takes `after`.
spec data Handling { before: State, request: Request, now: MonotonicTime, reply: Reply }

// What the reply has for the peers that were connected already.
spec fn Handling.sent(self) -> Outgoing {
  match @reply {
    :answer(answer) => answer.outgoing
    :outgoing(outgoing) => outgoing
    else => Outgoing {}
  }
}

// The SOLICIT that a peer's line has, if any.
spec fn Handling.heard(self) -> Solicit? {
  if @request is :receive(_, line) and updates.parse(line) is none {
    solicits.parse(line)
  } else {
    none
  }
}

spec fn Handling.asks_for_round(self) -> Bool {
  @heard()?.originator == @before.exchange.id
    or (@request is :command(:solicit(originator)) and originator == @before.exchange.id)
}

// ## Every request

spec fn Handling.has_its_kind_of_reply(self) -> Bool {
  match @request {
    :command(_) => @reply is :answer(_)
    :list(_) => @reply is :listing(_)
    :connect(_) => @reply is :catch_up(_)
    :set_routes(_) | :receive(_, _) | :tick => @reply is :outgoing(_)
    :count_entries_added => @reply is :entries_added(_)
    :begin_save => @reply is :unsaved(_)
    :disconnect(_) | :drop_long_line(_) | :end_save(_, _) => @reply is :done
  }
}

// The request reaches the function that has the rest of its claims.
spec fn Handling.is_carried_out(self) -> Bool {
  match @request {
    :connect(peer) => Exchange.connect(peer: peer, now: @now) called
    :disconnect(peer) => Exchange.disconnect(peer: peer) called
    :tick => Exchange.forget_ended(now: @now) called
      and (Exchange.refresh(now: @now) called or Exchange.round(now: @now) called)
    :command(:announce(source)) => State.announce(source: source, now: @now) called
    :command(:withdraw(source)) => State.withdraw(source: source, now: @now) called
    else => true
  }
}

// ## Rule 1: the next hop

// A reload installs its routes, and no other request changes them.
spec fn Handling.follows_reloads(self, after: State) -> Bool {
  identical(
    after.exchange.routes,
    if @request is :set_routes(routes) { routes } else { @before.exchange.routes },
  )
}

// Only a line from the next hop starts or refreshes another originator's sources, and only that or
// an operator's CLEAR of that originator ends them early.
spec fn Handling.heeds_only_next_hops(self, after: State) -> Bool {
  every originator: RpId {
    originator == after.exchange.id
      or (@request is :receive(peer, _) and @before.exchange.routes.get(originator) == peer)
      or (@request is :command(:clear(cleared)) and cleared == originator)
      or after.exchange.keeps_hold_times(@before.exchange, originator, @now)
  }
}

// ## Rule 2: withdrawals

// No request makes it possible again to accept an old announcement.
spec fn Handling.keeps_old_updates_old(self, after: State) -> Bool {
  every update: Update {
    after.exchange.latest(update.originator, update.source)
      >= @before.exchange.latest(update.originator, update.source)
  }
}

// ## Rule 3: hold times

// A peer's line only affects its own source, which then lasts for just the hold time that it gives.
// A request for a round may refresh our own.
spec fn Handling.gives_just_the_hold_time(self, after: State) -> Bool {
  if @request is :receive(_, line) {
    every originator: RpId {
      every source: Source {
        every time: MonotonicTime {
          is_active = after.exchange.is_active(originator, source, time)
          is_active == @before.exchange.is_active(originator, source, time)
            or (@asks_for_round() and originator == after.exchange.id)
            or (updates.parse(line) is some(update)
              and update.originator == originator
              and update.source == source
              and is_active == (update.change is :announce(hold) and time < @now + hold * 1ms))
        }
      }
    }
  } else {
    true
  }
}

// ## Rules 4 and 7: forwarding

// Whatever is accepted is passed on to be sent, once.
spec fn Handling.forwards_what_is_accepted(self) -> Bool {
  sent = @sent().forwards
  (every Exchange.receive returned forward { identical(sent, [forward]) })
    and (every State.announce returned answer { identical(sent, answer.outgoing.forwards) })
    and (every State.withdraw returned answer { identical(sent, answer.outgoing.forwards) })
    and (every Exchange.refresh returned forwards { identical(sent, forwards) })
    and (every Exchange.round returned forwards { identical(sent, forwards) })
}

spec fn Handling.forwards_nothing_else(self) -> Bool {
  @sent().forwards.is_empty()
    or Exchange.receive returned _
    or State.announce returned _
    or State.withdraw returned _
    or Exchange.refresh returned _
    or Exchange.round returned _
}

// No request makes it possible to send an announcement a second time.
spec fn Handling.lets_nothing_go_twice(self, after: State) -> Bool {
  every peer: RpId {
    every update: Update {
      not after.exchange.may_tell(peer, update) or @before.exchange.may_tell(peer, update)
    }
  }
}

// A peer that connects is answered with a line for each update that it may have missed, and then
// with its requests.
spec fn Handling.catches_up_a_new_session(self, after: State) -> Bool {
  every Exchange.connect(peer: peer) returned missed {
    asks = solicits.for_session(after.exchange.id, after.exchange.routes, peer)
    @reply is :catch_up(lines) and lines == updates.lines(missed) + solicits.lines(asks)
  }
}

// ## Rule 5: drops

// A peer's line is either accepted, passed on or answered, or else recorded once as a drop, with
// the reason that it got.
spec fn Handling.accounts_for_each_line(self, after: State) -> Bool {
  sent = @sent()
  if @asks_for_round() {
    identical(after.drops, @before.drops) and sent.solicits.is_empty()
  } else if @request is :receive(peer, line) and @heard() is some(solicit) {
    DropLog.record.calls.size + sent.solicits.size == 1
      and sent.forwards.is_empty()
      and solicits.pass_on(solicit, peer, after.exchange.routes, after.exchange.connected) called
      and (every solicits.pass_on returned onward { sent.solicits == [onward] })
      and after solicits.pass_on failed reason { after.records_drop(peer, reason, line) }
  } else if @request is :receive(peer, line) {
    DropLog.record.calls.size + sent.forwards.size == 1
      and if updates.parse(line) is some(update) {
        Exchange.receive(sender: peer, update: update, now: @now) called
          and after Exchange.receive failed reason { after.records_drop(peer, reason, line) }
      } else {
        after.records_drop(peer, :malformed, line)
      }
  } else if @request is :drop_long_line(peer) {
    DropLog.record.calls.size == 1 and DropLog.record(sender: peer, reason: :malformed) called
  } else {
    identical(after.drops, @before.drops)
  }
}

spec fn State.records_drop(self, peer: RpId, reason: Reason, line: Str) -> Bool {
  DropLog.record(sender: peer, reason: reason, line: @config.without_secrets(line)) called
}

// ## Rule 8: numbers that are too high

// No request silences another originator: none puts its number over a day above both the date and
// what it was.
spec fn Handling.raises_numbers_by_a_day_at_most(self, after: State) -> Bool {
  every originator: RpId {
    day_before = after.exchange.highest(originator) - 86_400_000_000
    originator == after.exchange.id
      or day_before <= @before.exchange.highest(originator)
      or any Clock.now returned date { day_before <= date.micros() }
  }
}

spec fn Handling.only_records_what_is_too_high(self, after: State) -> Bool {
  Exchange.receive never failed :too_high
    or identical(after, State { ..@before, drops: after.drops })
}

// ## Rule 9: when rounds begin

spec fn State.is_too_soon_for_round(self, now: MonotonicTime) -> Bool {
  @pacer.last is some(last) and now < last + 5s
}

// A round begins just when it's asked for at least 5 seconds after the last, or at the first tick
// once it's due. So no two are closer than that.
spec fn Handling.paces_rounds(self, after: State) -> Bool {
  is_due = @request is :tick and @before.pacer.due is some(due) and @now >= due
  begins = is_due or (@asks_for_round() and not @before.is_too_soon_for_round(@now))
  Exchange.round.calls.size == (if begins { 1 } else { 0 })
    and after.pacer.last == if Exchange.round called { @now } else { @before.pacer.last }
}

// A round stays due from a request until it begins. The reply to that request, and to each tick
// meanwhile, asks for the tick that will begin it. Nothing else changes when it's due.
spec fn Handling.forgets_no_request(self, after: State) -> Bool {
  is_wanted = @asks_for_round() or @before.pacer.due is not none
  (after.pacer.due is not none) == (is_wanted and Exchange.round never called)
    and if @asks_for_round() or @request is :tick {
      @sent().tick_by == after.pacer.due
    } else {
      identical(after.pacer, @before.pacer)
    }
}

// ## Rule 11: requests

// No SOLICIT travels forever or multiplies: a peer's line causes at most one, with fewer hops.
spec fn Handling.multiplies_no_request(self, after: State) -> Bool {
  sent = @sent().solicits
  match @request {
    :receive(_, _) => sent.size <= 1 and every each in sent {
      @heard() is some(solicit)
        and each.solicit.originator == solicit.originator
        and each.solicit.hops < solicit.hops
    }
    :command(:solicit(_)) => sent.size <= 1
    :set_routes(routes) => identical(
      sent,
      solicits.for_reload(
        after.exchange.id, @before.exchange.routes, routes, after.exchange.connected,
      ),
    )
    else => sent.is_empty()
  }
}

// ## Rule 12: CLEAR

// CLEAR leaves none of that originator's sources and all of the others', and tells no peer.
spec fn Handling.clears_just_that_originator(self, after: State) -> Bool {
  if @request is :command(:clear(originator)) {
    Exchange.clear(originator: originator, now: @now) called
      and (every Exchange.clear returned count {
        @reply is :answer(answer) and answer.line == "OK {count}\n"
      })
      and @sent().forwards.is_empty()
      and @sent().solicits.is_empty()
      and (every other: RpId {
        other == originator
          or identical(after.exchange.caches.get(other), @before.exchange.caches.get(other))
      })
      and if originator == after.exchange.id {
        identical(after, @before)
      } else {
        after.exchange.has_no_sources(originator, @now)
      }
  } else {
    true
  }
}

// ## Rule 13: saving

// A save is handed what's unsaved, and nothing but its end changes what counts as saved.
spec fn Handling.keeps_track_of_saves(self, after: State) -> Bool {
  (identical(after.saver, @before.saver) or Saver.end_save called)
    and (@request is not :begin_save
      or (@reply is :unsaved(numbers) and numbers == after.saver.unsaved(after.exchange, @now)))
}

// ## Rule 14: listings

spec fn Handling.lists_without_changing(self, after: State) -> Bool {
  @request is not :list(_) or identical(after, @before)
}

// SOURCES and DROPS are made from what the daemon holds now, as rules 3 and 5 need.
spec fn Handling.lists_what_is_held(self, after: State) -> Bool {
  match @request {
    :list(:sources) => @reply is :listing(listing)
      and identical(listing.value, :sources(after.exchange.caches, @now))
    :list(:drops(number)) => @reply is :listing(listing)
      and listing.value is :drops(drops)
      and drops == after.drops.after(number)
    else => true
  }
}
