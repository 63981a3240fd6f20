// The search that the walker has just made.
import ../rules/search { Search }
import ../rules/squares { square_underfoot }
import ./gaze
import ./walk

var latest: Search? = none

// How many she has made since the page opened.
pub var count = 0

// The latest search, so long as "here" and "today" still mean its ground and its day.
pub live current = match @latest {
  some(search)
    if search.day == walk.day
      and search.covers(square_underfoot(gaze.footing))
      and walk.searches.has(search) => some(search)
  else => none
}

pub fn search_here() {
  search = Search.at(gaze.ring, walk.day)
  gaze.kneel_at_ring()
  walk.note_search(search)
  @latest = search
  @count += 1
}
