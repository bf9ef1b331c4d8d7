// Remembers when buffers last really fitted, with every mapping in place.
import ./ages { Tick }
import ./fit { Request, Verdict }
import ./sources { Snapshot }
import ./spans { Span }

// A sample in which the buffers fitted, and their addresses in it.
pub data Fit { tick: Tick, places: List<Span> }

pub type Sightings {
  request: Request,
  verdict: Verdict = :undecided,  // This is for the latest sample.
  pub readonly last_fit: Fit? = none,
  pub readonly last_undecided: Int? = none,  // This is a sample after the last fit.
}

pub fn Sightings.new(take request: Request) -> Sightings { Sightings { request } }

// Takes each sample in turn.
pub fn Sightings.add(edit self, snapshot: Snapshot, range: Span) {
  tick = snapshot.ages.latest else panic("only samples are added")

  // A search can take most of a second, and most samples are repeats.
  if not snapshot.is_repeat { @verdict = fit.decide(snapshot.map, range, @request) }
  match @verdict {
    :fits(places) => {
      @last_fit = Fit { tick, places }
      @last_undecided = none
    }
    :undecided => @last_undecided = tick.number
    :no_room(_) => {}
  }
}
