// What the crew found at the manholes that it has tried.
import ./sewer { Access, Survey }

// Each is in the order that it was given.
pub data Visits { no_access: Set<Text> = Set() }

// The crew's word counts over the map's. This is none for a manhole that wasn't fetched.
pub fn Visits.access(self, survey: Survey, id: Str) -> Access? {
  manhole = try survey.manholes.get(id)
  if @no_access.has(id) { :barred("the crew says so") } else { manhole.access }
}
