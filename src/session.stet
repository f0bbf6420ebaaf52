// One caller's dialogue. It belongs to their connection, and no other can reach it.
import ./catalog { Catalog }
import ./command { Command }
import ./refusal { Refusal }
import ./reply
import ./results { Results }
import ./rules
import ./sky { Magnitude, Target }

// All that comes of a search is inside its Results, so it goes when the target is replaced.
type Stage = no_target | targeted(Target) | searched(Results)

pub type Session { catalog: Frozen<Catalog>, stage: Stage = :no_target }
  claim if @stage is :searched(found) { identical(found.catalog, @catalog) }

pub fn Session.new(catalog: Frozen<Catalog>) -> Session { Session { catalog } }

spec fn Stage.current_target(self) -> Target? {
  match self {
    :no_target => none
    :targeted(target) => target
    :searched(found) => found.target
  }
}

// 0 and -0 are the same magnitude, so neither replaces the other.
spec fn Stage.target_at(self, magnitude: Magnitude) -> Target? {
  target = try @current_target()
  if magnitude == target.magnitude { target } else { Target { ..target, magnitude } }
}

spec fn Stage.refusal(self, command: Command) -> Refusal? {
  if command is :target(_) | :help | :quit { return none }
  match self {
    :no_target => :no_target
    :targeted(_) => if command is :search { none } else { :no_search }
    :searched(found) => rules.refusal(found, command)
  }
}

// What a command that isn't refused has to leave, unless it's a new target.
spec fn Stage.leads_to(self, command: Command, next: Stage) -> Bool {
  match self {
    :searched(before) => next is :searched(after) and rules.is_carried_out(before, command, after)
    :targeted(_) if command is :search => next is :searched(found) and rules.is_fresh(found)
    else => identical(next, self)
  }
}

// It uses no port, so a command can't reach anything that another caller has.
pub fn Session.answer(edit self, command: Command) -> Text uses nothing {
  // A new target clears the earlier results.
  claim if command is :target(given) { @stage is :targeted(target) and identical(target, given) }

  // Nothing else changes the target, so results are always for the last one that was set. Only its
  // magnitude can be corrected.
  claim command is :target(_) or identical(@stage.current_target(), match command {
    :magnitude(magnitude) if not reply.is_error(result) => (old @stage).target_at(magnitude)
    else => (old @stage).current_target()
  })

  // A refused command changes nothing.
  claim if reply.is_error(result) { identical(self, old self) }

  // A command is refused just when the rules say so, and for their reason.
  claim match (old @stage).refusal(command) {
    some(reason) => result == reply.refused(reason, @catalog)
    none => not reply.is_error(result)
  }

  // Any other does what the rules say, and nothing else.
  claim identical(@catalog, old @catalog)
  claim reply.is_error(result) or command is :target(_) or (old @stage).leads_to(command, @stage)

  // MAG names exactly the plates that it takes out of the order.
  claim if command is :magnitude(_)
      and not reply.is_error(result)
      and old @stage is :searched(before)
      and @stage is :searched(after) {
    result == reply.magnitude_set(after, rules.taken_out(before.order, after.order))
  }

  @run(command) catch refusal { reply.refused(refusal, @catalog) }
}

fn Session.run(edit self, command: Command) -> Text fails Refusal {
  match command {
    :help => reply.help()
    :quit => reply.goodbye()
    :target(target) => {
      @stage = :targeted(target)
      reply.target_set(target)
    }
    :search => {
      // The catalog doesn't change, so a second search would find the same plates.
      if @stage is :targeted(target) { @stage = :searched(results.search(@catalog, target)) }
      reply.searched(@results())
    }
    :magnitude(magnitude) => {
      removed = @results().search_again_at(magnitude)
      reply.magnitude_set(@results(), removed)
    }
    :show_filter => reply.filtered(@results())
    :filter(change) => {
      @results().change_filter(change)
      reply.filtered(@results())
    }
    :list(page) => reply.page(@results(), page)
    :browse(id) => {
      @results().browse(id)
      reply.browsed(@results())
    }
    :next => {
      @results().next()
      reply.browsed(@results())
    }
    :previous => {
      @results().previous()
      reply.browsed(@results())
    }
    :quota(quota) => {
      @results().set_quota(quota)
      reply.order_changed(@results().order)
    }
    :add(id) => {
      @results().add(id)
      reply.order_changed(@results().order)
    }
    :drop(id) => {
      @results().drop(id)
      reply.order_changed(@results().order)
    }
    :fill => {
      @results().fill()
      reply.whole_order(@results())
    }
    :unfill => {
      @results().unfill()
      reply.order_changed(@results().order)
    }
    :order => reply.whole_order(@results())
  }
}

fn Session.results(self) -> edit Results fails Refusal {
  match edit @stage {
    :no_target => fail Refusal.no_target
    :targeted(_) => fail Refusal.no_search
    :searched(found) => found
  }
}
