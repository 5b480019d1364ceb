// What a report has to say. None of this runs: reports.stet is proved to agree with it. It shares
// the phrases for a name, a feed, a path, a control and a list of voices, which are only tested.
part of reports

// Whether a leak's lines give a point, then its losses if it has any, and then the path.
spec fn Writer.shows_opening(self, details: [Text], path: List<FeedId>, opening: Opening) -> Bool {
  path_at = if opening.lost.is_empty() { 1 } else { 2 }
  details.size > path_at
    and details[0] == "Gets through at: {@feed(opening.feed)}"
    and (opening.lost.is_empty()
      or details[1] == "Closing it also silences: {@voices(opening.lost)}")
    and details[path_at] == "Path: {@path(path)}"
}

spec fn Writer.explains_leak(self, details: [Text], path: List<FeedId>) -> Bool {
  any opening: Opening {
    causes.is_right_opening(@rig, @saved.scene, @saved.sheet, path, opening)
      and @shows_opening(details, path, opening)
  }
}
