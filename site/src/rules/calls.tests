test "a bat that can't afford a shout can still whisper, until its store is empty" {
  var store = Store(6)
  voices = [Voice.shout, :shout, :whisper, :whisper]
  were_made = voices.map(voice => make(edit store, 0, voice, 0, Vec2.zero(), 0) is not none)
  expect were_made == [true, false, true, false]
  expect store.level == 0
}
