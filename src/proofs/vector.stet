// What it means for the fast simulation to give the plain outcomes. Only claims and tests use this
// file, and a real run calls nothing in it.
part of vector

fn Simulator.trials(self) -> List<Trial> { @fast_trials.map(fast => fast.plain_trial(@limits)) }

fn FastTrial.plain_trial(self, limits: Limits) -> Trial {
  Trial { limits, full_step: @full_step.laminate, half_step: @half_step.laminate }
}

// A schedule's pass in the plain simulation, if it has one.
fn Simulator.plain_pass_for_checks(self, rank: Size) -> Pass? {
  :passes(pass) = plain.judge_in_all(@trials(), @family.schedule(rank)).0 else return none
  pass
}

// The same, if it ends by this minute.
pub spec fn Simulator.plain_pass(self, rank: Int, last_minute: Int) -> Pass? {
  if not 0 <= rank < @family.size { return none }
  pass = try @plain_pass_for_checks(rank)
  if pass.minutes <= last_minute { pass } else { none }
}

pub spec fn Simulator.can_judge(self, aim: Aim, batch: Batch) -> Bool {
  batch.is_blank(aim.is_listing)
    and batch.end_rank <= @family.size
    and 1 <= aim.last_minute <= @limits.max_minutes
    and (aim.is_listing or aim.last_minute == @limits.max_minutes)
}

// Just the live schedules that pass in the plain simulation are left alive. If they're listed, it's
// with the plain time and peak, and if they're counted, it's not as ending later than they do.
pub spec fn Simulator.is_plain(self, aim: Aim, before: Batch, after: Batch) -> Bool {
  after.first_rank == before.first_rank
    and after.end_rank == before.end_rank
    and every rank in before.first_rank..before.end_rank {
      if before.is_alive(rank) and @plain_pass(rank, aim.last_minute) is some(pass) {
        after.is_alive(rank)
          and if aim.is_listing {
            after.lists(rank, pass)
          } else {
            after.may_end_by(rank, pass.minutes)
          }
      } else {
        not after.is_alive(rank)
      }
    }
}

// To a proof, this is none if `judge` doesn't return.
fn Simulator.judge_for_proofs(self, aim: Aim, batch: Batch) -> Batch? { @judge(aim, batch) }

// `judge` gives the plain outcomes for every batch. The fast search's proofs take this as their
// condition. It's only tested, by the claim on `judge_for_tests`.
pub spec fn Simulator.is_faithful(self) -> Bool {
  opaque
  every aim: Aim {
    every batch: Batch {
      if @can_judge(aim, batch) and @judge_for_proofs(aim, batch) is some(judged) {
        @is_plain(aim, batch, judged)
      }
    }
  }
}

// The claim isn't on `judge`, since it only holds if a simulator's parts come from one zone.
fn judge_for_tests(job: Job, zone: Zone, aim: Aim, batch: Batch) -> Batch {
  tested claim if Simulator(job, zone) returns simulator and simulator.can_judge(aim, batch) {
    succeeds and simulator.is_plain(aim, batch, result)
  }

  Simulator(job, zone).judge(aim, batch)
}
