// Remembers when buffers last really fitted, with every mapping in place.
import ./ages { Seen }
import ./dates { Date }
import ./fit { Request, Verdict }
import ./gaps { Gaps }
import ./layout
import ./snapshots { Snapshot }
import ./spans { Span }

// A sample in which the buffers fitted, and their addresses in it.
pub data Fit { date: Date, places: List<Span> }

pub type Sightings {
  request: Request,
  verdict: Verdict = :undecided,  // This is for the latest sample.
  pub readonly last_fit: Fit? = none,
  pub readonly last_undecided: Int? = none,  // This is a sample after the last fit.
}

// Says that the sightings are true of these samples, each in the stated range or its default one.
spec fn Sightings.is_true_of(self, seen: [Seen], stated: Span?) -> Bool {
  fitted = @last_fit?.date.number else 0

  // The addresses really were free in the sample that's named.
  (if @last_fit is some(found) {
    1 <= fitted <= seen.size
      and found.date.at == seen[fitted - 1].at
      and has_room(found.places, @request, seen[fitted - 1], stated)
  })
    // No later sample had room, except perhaps up to the one that's named as undecided.
    and (if @last_undecided is some(number) { fitted < number <= seen.size })
    and (every i in (@last_undecided else fitted)..seen.size { is_full(@request, seen[i], stated) })
    and if seen.last() is some(latest) {
      (if @verdict is :fits(places) { has_room(places, @request, latest, stated) })
        and if @verdict is :no_room(_) { is_full(@request, latest, stated) }
    }
}

spec fn has_room(places: [Span], request: Request, sample: Seen, stated: Span?) -> Bool {
  (stated else layout.default_range(sample.map)) is some(range)
    and fit.is_safe(places, request, sample.map.mappings, range)
}

spec fn is_full(request: Request, sample: Seen, stated: Span?) -> Bool {
  every places: List<Span> { not has_room(places, request, sample, stated) }
}

pub fn Sightings.new(take request: Request) -> Sightings {
  claim result.request == old request
  claim every stated: Span? { result.is_true_of([], stated) }

  Sightings { request }
}

// Takes each sample in turn.
pub fn Sightings.add(edit self, snapshot: Snapshot, range: Span) {
  spec seen = snapshot.ages.seen
  claim @request == old @request
  claim every stated: Span? {
    if (stated else layout.default_range(snapshot.map)) == range
        and seen.size > 0
        and (old self).is_true_of(seen[..seen.size - 1], stated) {
      @is_true_of(seen, stated)
    }
  }

  date = snapshot.ages.latest else panic("only samples are added")

  // A search can take most of a second, and most samples are repeats.
  if not snapshot.is_repeat {
    @verdict = fit.decide(Gaps.of(snapshot.map, range), @request)
  }

  match @verdict {
    :fits(places) => {
      @last_fit = Fit { date: date, places }
      @last_undecided = none
    }
    :undecided => @last_undecided = date.number
    :no_room(_) => {}
  }
}
