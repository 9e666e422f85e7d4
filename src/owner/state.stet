// What the owner holds, and how it handles each request.
part of owner

pub data State {
  config: Config,
  exchange: Exchange,
  saver: Saver,
  drops: DropLog = DropLog.new(),
  pacer: Pacer = Pacer.new(),
}

pub fn State.new(config: Config, take routes: Routes, take saver: Saver) -> State {
  claim result.exchange.id == config.id and identical(result.exchange.routes, old routes)
  claim identical(result.saver, old saver)

  // What an earlier run accepted and saved can't be accepted or sent again, and nor can an
  // announcement that one of its withdrawals would have refused.
  claim every earlier: Exchange {
    if (old saver).has_saved(earlier) {
      every originator, known in earlier.caches {
        every source: Source {
          result.exchange.entry(originator, source) is none
            and result.exchange.latest(originator, source) >= known.latest(source)
        }
      }
    }
  }

  // The limit on another originator's numbers carries on from the one that was saved.
  claim every originator: RpId {
    originator == config.id
      or result.exchange.highest(originator) == ((old saver).on_disk.get(originator) else 0)
  }

  // Our own numbers also start above the date in microseconds, so that peers still accept them if
  // the data folder has been lost.
  var used = copy saver.on_disk
  used[config.id] = max(used.get(config.id) else 0, Clock.now().micros())
  State {
    config,
    exchange: Exchange.new(config.id, config.hold_seconds * 1000, routes, used),
    saver,
  }
}

pub fn State.handle(edit self, take request: Request) -> Reply {
  claim before State.handle_at(_, _, now) { last Clock.monotonic returned time and time == now }

  @handle_at(request, Clock.monotonic())
}

fn State.handle_at(edit self, take request: Request, now: MonotonicTime) -> Reply {
  spec heard = if old request is :receive(_, line) and updates.parse(line) is none {
    solicits.parse(line)
  } else {
    none
  }

  spec asks_for_round = heard?.originator == old @exchange.id
    or (old request is :command(:solicit(originator)) and originator == old @exchange.id)

  spec sent = result.for_peers()

  claim match old request {
    :command(_) => result is :answer(_)
    :list(_) => result is :listing(_)
    :connect(_) => result is :catch_up(_)
    :set_routes(_) | :receive(_, _) | :tick => result is :outgoing(_)
    :count_entries_added => result is :entries_added(_)
    :begin_save => result is :unsaved(_)
    :disconnect(_) | :drop_long_line(_) | :end_save(_, _) => result is :done
  }

  // A reload installs its routes, and no other request changes them.
  claim identical(
    @exchange.routes,
    if old request is :set_routes(routes) { routes } else { old @exchange.routes },
  )

  // No request makes it possible again to accept an old announcement, or to send one a second time.
  claim every peer: RpId {
    every update: Update {
      @exchange.latest(update.originator, update.source)
          >= (old @exchange).latest(update.originator, update.source)
        and (not @exchange.may_tell(peer, update) or (old @exchange).may_tell(peer, update))
    }
  }

  // No request silences another originator: none puts its number over a day above both the date
  // and what it was.
  claim every originator: RpId {
    day_before = @exchange.highest(originator) - 86_400_000_000
    originator == @exchange.id
      or day_before <= (old @exchange).highest(originator)
      or any Clock.now returned date { day_before <= date.micros() }
  }

  // A line is judged by the date when it's handled. If it's too high, all that changes is the
  // drops.
  claim before Exchange.receive(date: date) { last Clock.now returned time and time == date }
  claim if Exchange.receive failed :too_high {
    identical(self, State { ..old self, drops: @drops })
  }

  // Only a line from the next hop starts or refreshes another originator's sources, and only that
  // or an operator's CLEAR of that originator ends them early.
  claim every originator: RpId {
    originator == @exchange.id
      or (old request is :receive(peer, _) and (old @exchange.routes).get(originator) == peer)
      or (old request is :command(:clear(cleared)) and cleared == originator)
      or @exchange.keeps_hold_times(old @exchange, originator, now)
  }

  // Such a line only affects its own source, which then lasts for just the hold time that it gives.
  // A request for a round may refresh our own.
  claim if old request is :receive(_, line) {
    every originator: RpId {
      every source: Source {
        every time: MonotonicTime {
          is_active = @exchange.is_active(originator, source, time)
          is_active == (old @exchange).is_active(originator, source, time)
            or (asks_for_round and originator == @exchange.id)
            or (updates.parse(line) is some(update)
              and update.originator == originator
              and update.source == source
              and is_active == (update.change is :announce(hold) and time < now + hold * 1ms))
        }
      }
    }
  }

  claim if old request is :list(:sources) {
    result is :listing(listing) and identical(listing.value, :sources(@exchange.caches, now))
  }

  // CLEAR leaves none of that originator's sources and all of the others', and tells no peer.
  claim if old request is :command(:clear(originator)) {
    Exchange.clear(originator: originator, now: now) called
      and (every Exchange.clear returned count {
        result is :answer(answer) and answer.line == "OK {count}\n"
      })
      and sent.forwards.is_empty()
      and sent.solicits.is_empty()
      and (every other: RpId {
        other == originator
          or identical(@exchange.caches.get(other), (old @exchange.caches).get(other))
      })
      and if originator == @exchange.id {
        identical(self, old self)
      } else {
        @exchange.has_no_sources(originator, now)
      }
  }

  // Whatever is accepted is passed on to be sent, once, and nothing else is.
  claim every Exchange.receive returned forward { identical(sent.forwards, [forward]) }
  claim every Exchange.round returned forwards { identical(sent.forwards, forwards) }
  claim every State.announce returned answer { identical(sent.forwards, answer.outgoing.forwards) }
  claim every State.withdraw returned answer { identical(sent.forwards, answer.outgoing.forwards) }
  claim every Exchange.refresh returned forwards { identical(sent.forwards, forwards) }

  claim sent.forwards.is_empty()
    or Exchange.receive returned _
    or State.announce returned _
    or State.withdraw returned _
    or Exchange.refresh returned _
    or Exchange.round returned _

  // A peer that connects is answered with a line for each update that it may have missed, and then
  // with its requests.
  claim every Exchange.connect(peer: peer) returned missed {
    asks = solicits.for_session(@exchange.id, @exchange.routes, peer)
    result is :catch_up(lines) and lines == updates.lines(missed) + solicits.lines(asks)
  }

  // A round begins just when it's asked for at least 5 seconds after the last, or at the first tick
  // once it's due. So no two are closer than that.
  spec is_too_soon = old @pacer.last is some(last) and now < last + 5s
  spec is_due = old request is :tick and old @pacer.due is some(due) and now >= due
  claim Exchange.round.calls.size
    == if is_due or (asks_for_round and not is_too_soon) { 1 } else { 0 }
  claim before Exchange.round(_, time) { time == now and not is_too_soon }
  claim @pacer.last == if Exchange.round called { now } else { old @pacer.last }

  // No request is forgotten: its reply, and that of each tick until the round, asks for the tick
  // that will begin it. Nothing else changes when that's due.
  claim if asks_for_round or old request is :tick {
    sent.tick_by == @pacer.due
  } else {
    identical(@pacer, old @pacer)
  }

  claim (@pacer.due is not none)
    == ((asks_for_round or old @pacer.due is not none) and Exchange.round never called)

  // No request travels forever or multiplies: a peer's line causes at most one, with fewer hops.
  claim match old request {
    :receive(_, _) => sent.solicits.size <= 1 and every each in sent.solicits {
      heard is some(solicit)
        and each.solicit.originator == solicit.originator
        and each.solicit.hops < solicit.hops
    }
    :command(:solicit(_)) => sent.solicits.size <= 1
    :set_routes(routes) => identical(
      sent.solicits,
      solicits.for_reload(@exchange.id, old @exchange.routes, routes, @exchange.connected),
    )
    else => sent.solicits.is_empty()
  }

  claim match old request {
    :connect(peer) => Exchange.connect(peer: peer, now: now) called
    :disconnect(peer) => Exchange.disconnect(peer: peer) called
    :tick => Exchange.forget_ended(now: now) called
      and (Exchange.refresh(now: now) called or Exchange.round(now: now) called)
    :begin_save => result is :unsaved(numbers) and numbers == @saver.unsaved(@exchange, now)
    :command(:announce(source)) => State.announce(source: source, now: now) called
    :command(:withdraw(source)) => State.withdraw(source: source, now: now) called
    else => true
  }

  // Nothing but the end of a save changes what counts as saved.
  claim before Saver.end_save(_, changes, failure, time) {
    identical(old request, :end_save(changes, failure)) and time == now
  }

  claim identical(@saver, old @saver) or Saver.end_save called

  // A peer's line is either accepted, passed on or answered, or else recorded once as a drop, with
  // the reason that it got.
  claim if asks_for_round {
    identical(@drops, old @drops) and sent.solicits.is_empty()
  } else if old request is :receive(peer, line) and heard is some(solicit) {
    DropLog.record.calls.size + sent.solicits.size == 1
      and sent.forwards.is_empty()
      and solicits.pass_on(solicit, peer, @exchange.routes, @exchange.connected) called
      and (every solicits.pass_on returned onward { sent.solicits == [onward] })
      and after solicits.pass_on failed reason {
        DropLog.record(sender: peer, reason: reason, line: @config.without_secrets(line)) called
      }
  } else if old request is :receive(peer, line) {
    DropLog.record.calls.size + sent.forwards.size == 1
      and if updates.parse(line) is some(update) {
        Exchange.receive(sender: peer, update: update, now: now) called
          and after Exchange.receive failed reason {
            DropLog.record(sender: peer, reason: reason, line: @config.without_secrets(line)) called
          }
      } else {
        DropLog.record(sender: peer, reason: :malformed, line: @config.without_secrets(line)) called
      }
  } else if old request is :drop_long_line(peer) {
    DropLog.record.calls.size == 1 and DropLog.record(sender: peer, reason: :malformed) called
  } else {
    identical(@drops, old @drops)
  }

  claim if old request is :list(:drops(after)) {
    result is :listing(listing) and listing.value is :drops(drops) and drops == @drops.after(after)
  }

  // A listing changes nothing.
  claim if old request is :list(_) { identical(self, old self) }

  match take request {
    :command(command) => :answer(@run_command(command, now))
    :list(query) => :listing(Frozen.of(@listing(query, now)))
    :set_routes(routes) => :outgoing(@set_routes(routes))
    :connect(peer) => :catch_up(@connect(peer, now))
    :disconnect(peer) => {
      @exchange.disconnect(peer)
      :done
    }
    :receive(peer, line) => :outgoing(@receive(peer, line, now))
    :drop_long_line(peer) => {
      @drops.record(Clock.now(), peer, :malformed, "(a line that was too long)")
      :done
    }
    :tick => :outgoing(@tick(now))
    :count_entries_added => :entries_added(@exchange.entries_added())
    :begin_save => :unsaved(@saver.unsaved(@exchange, now))
    :end_save(changes, failure) => {
      @saver.end_save(changes, failure, now)
      :done
    }
  }
}

// What the reply has for the peers that were connected already.
spec fn Reply.for_peers(self) -> Outgoing {
  match self {
    :answer(answer) => answer.outgoing
    :outgoing(outgoing) => outgoing
    else => Outgoing {}
  }
}

fn State.set_routes(edit self, take routes: Routes) -> Outgoing {
  asks = solicits.for_reload(@exchange.id, @exchange.routes, routes, @exchange.connected)
  @exchange.set_routes(routes)
  Outgoing { solicits: asks }
}

fn State.connect(edit self, peer: RpId, now: MonotonicTime) -> Text {
  var lines = updates.lines(@exchange.connect(peer, now))
  lines.add(solicits.lines(solicits.for_session(@exchange.id, @exchange.routes, peer)))
  lines
}

fn State.receive(edit self, peer: RpId, line: Str, now: MonotonicTime) -> Outgoing {
  date = Clock.now()
  {
    if updates.parse(line) is some(update) {
      return Outgoing { forwards: [@exchange.receive(peer, update, now, date)] }
    }

    solicit = solicits.parse(line) else fail Reason.malformed
    if solicit.originator == @exchange.id { return @request_round(now) }
    onward = solicits.pass_on(solicit, peer, @exchange.routes, @exchange.connected)
    return Outgoing { solicits: [onward] }
  } catch reason {
    @drops.record(date, peer, reason, @config.without_secrets(line))
  }

  Outgoing {}
}

// Begins a round now, or else asks for the tick that will.
fn State.request_round(edit self, now: MonotonicTime) -> Outgoing {
  forwards: List<Forward> = if @pacer.request(now) { @exchange.round(now) } else { [] }
  Outgoing { forwards, tick_by: @pacer.due }
}

fn State.tick(edit self, now: MonotonicTime) -> Outgoing {
  @exchange.forget_ended(now)
  forwards = if @pacer.tick(now) { @exchange.round(now) } else { @exchange.refresh(now) }
  Outgoing { forwards, tick_by: @pacer.due }
}

fn State.listing(self, query: Query, now: MonotonicTime) -> Listing {
  match query {
    :peers => :peers(@config.peer_ids(), @exchange.connected)
    :routes => :routes(@exchange.routes)
    :sources => :sources(@exchange.caches, now)
    :drops(after) => :drops(@drops.after(after))
  }
}

fn State.run_command(edit self, command: Command, now: MonotonicTime) -> Answer {
  match command {
    :announce(source) => @announce(source, now)
    :withdraw(source) => @withdraw(source, now)
    :solicit(originator) if originator == @exchange.id => Answer {
      line: "OK\n",
      outgoing: @request_round(now),
    }
    :solicit(originator) => {
      first = solicits.start(originator, @exchange.routes, @exchange.connected) catch reason {
        return refused(reason)
      }

      Answer { line: "OK\n", outgoing: Outgoing { solicits: [first] } }
    }
    :clear(originator) => {
      count = @exchange.clear(originator, now) catch reason { return refused(reason) }
      Answer { line: "OK {count}\n" }
    }
  }
}

fn State.announce(edit self, source: Source, now: MonotonicTime) -> Answer {
  claim Exchange.announce(source: source, now: now) called
  claim every Exchange.announce returned forward { identical(result.outgoing.forwards, [forward]) }
  claim result.outgoing.forwards.is_empty() or Exchange.announce returned _

  originated(@exchange.announce(source, now) catch reason { return refused(reason) })
}

fn State.withdraw(edit self, source: Source, now: MonotonicTime) -> Answer {
  claim Exchange.withdraw(source: source, now: now) called
  claim every Exchange.withdraw returned forward { identical(result.outgoing.forwards, [forward]) }

  originated(@exchange.withdraw(source, now))
}

fn refused(reason: Reason) -> Answer { Answer { line: "ERR {reason.name}\n" } }

fn originated(take forward: Forward) -> Answer {
  Answer { line: "OK {forward.update.sequence}\n", outgoing: Outgoing { forwards: [forward] } }
}
