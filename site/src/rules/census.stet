// Where each pupil stands, as far as anyone has seen, and how many stand where.
import ./journal { Entry, Work, last_sighting }
import ./methods { Ladder, MethodId }
import ./room { Pupil, PupilId }

pub type Standing = unobserved | stuck | using(MethodId)

pub fn Standing.of(work: Work) -> Standing {
  match work {
    :stuck => :stuck
    :using(method) => :using(method)
  }
}

pub spec fn is_never_seen(entries: [Entry], pupil: PupilId) -> Bool {
  every entry in entries { not (entry.event is :seen(who, _) and who == pupil) }
}

spec fn is_last_seen(entries: [Entry], pupil: PupilId, work: Work) -> Bool {
  any at in 0..entries.size {
    entries[at].event == :seen(pupil, work) and is_never_seen(entries[at + 1..], pupil)
  }
}

pub spec fn has_standing(entries: [Entry], pupil: PupilId, wanted: Standing) -> Bool {
  match wanted {
    :unobserved => is_never_seen(entries, pupil)
    :stuck => is_last_seen(entries, pupil, :stuck)
    :using(method) => is_last_seen(entries, pupil, :using(method))
  }
}

pub fn standing(entries: [Entry], pupil: PupilId) -> Standing {
  claim (result == :unobserved) == is_never_seen(entries, pupil)
  claim (result == :stuck) == is_last_seen(entries, pupil, :stuck)
  claim every method: MethodId {
    (result == :using(method)) == is_last_seen(entries, pupil, :using(method))
  }

  work = last_sighting(entries, pupil)?.work_of(pupil) else return :unobserved
  Standing.of(work)
}

// How many of these pupils have a standing. Every head count that's written out comes from here.
pub fn head_count(pupils: [Pupil], entries: [Entry], wanted: Standing) -> Int {
  claim if wanted == :unobserved {
    result == pupils.count(pupil => is_never_seen(entries, pupil.id))
  }

  claim if wanted == :stuck {
    result == pupils.count(pupil => is_last_seen(entries, pupil.id, :stuck))
  }

  claim if wanted is :using(method) {
    result == pupils.count(pupil => is_last_seen(entries, pupil.id, :using(method)))
  }

  // However few desks were visited, the pupils at the others never swell the number who are stuck.
  claim if wanted == :stuck {
    result + pupils.count(pupil => is_never_seen(entries, pupil.id)) <= pupils.size
  }

  pupils.count(pupil => standing(entries, pupil.id) == wanted)
}

// The unobserved come first, and then those who were seen longest ago.
pub fn most_overdue_first(pupils: [Pupil], entries: [Entry]) -> List<Pupil> {
  pupils.sorted_by(
    pupil => (last_sighting(entries, pupil.id).map(entry => Int(entry.id)) else -1, pupil.desk)
  )
}

pub fn all_standings(ladder: Ladder) -> List<Standing> {
  ladder.methods.map(method => Standing.using(method.id)) + [:stuck, :unobserved]
}
