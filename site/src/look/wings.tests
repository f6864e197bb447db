import ../life/fixtures { sounding }
import ../life/flyway { Flyway }
import ../rules/samples { received }

test "a bat glows in its own pitch, dims as its picture goes stale, and is dark once it's deaf" {
  var bat = Bat(0)
  sight = Sight(1)
  expect LitBat(bat, sight, 100).color == black

  bat.listen(sounding([received(:rock, vec2(40, 0))]), Flyway.outward(0), 100)
  expect LitBat(bat, sight, 124).color == colors.of_band(0) * 1.1
  expect LitBat(bat, sight, 136).color == colors.of_band(0) * 0.45
  expect LitBat(bat, sight, 137).color == black
}

test "a deaf bat shows only while another hears it, or as the white mark of a companion" {
  var sight = Sight(2)
  sight.take_in([sounding([received(:wing, vec2(2, 0), index: 0)], caller: 1)], [], 100)
  expect LitBat(Bat(0), sight, 100).color == colors.of_band(4) * 0.16
  expect LitBat(Bat(0), sight, 130).color == black and LitBat(Bat(1), sight, 100).color == black

  sight.listen_with(0)
  expect LitBat(Bat(0), sight, 100).color == shading.gray(0.7)
}

test "a bat that gives no light is clear, so it doesn't show as a shadow either" {
  unlit = LitBat(Bat(0), Sight(1), 100)
  expect unlit.color_at(vec2(0.5, 0.5), 0.1).a == 0
  expect LitBat { ..unlit, color: shading.white }.color_at(vec2(0.5, 0.5), 0.1).a > 0.5
}
