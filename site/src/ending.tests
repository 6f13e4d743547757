import test_tabs { css, wait }
import ./figure { path_of, points_of }
import ./playing { SilentSpeaker, night_with, open_night }
import ./voice { Speaker }

with test_tabs, Speaker = SilentSpeaker {}

test "each of the eight songs has its wolf's name, and a place of its own in the sky" {
  set_time_limit(120s)
  night = night_with(8)
  tab = open_night(night)
  expect tab.texts(css(".songs .name")) == night.pack.map(wolf => wolf.name)
  for seat, wolf in night.pack {
    expect tab.attribute(css(".songs li:nth-child({seat + 1}) .line"), "d")
      == path_of(points_of(wolf.call.contour()))
  }

  for width in [320, 390, 900, 1280] {
    tab.resize(width, 760)
    (sky, parts) = (tab.bounding_box(css("#sky")), tab.bounding_boxes(css(".songs .line, .name")))
    expect parts.size == 16
    for index, part in parts {
      expect sky.x <= part.x and part.x + part.width <= sky.x + sky.width
      expect sky.y <= part.y and part.y + part.height <= sky.y + sky.height
      expect not parts[..index].any(other => other.overlaps(part))
    }
  }
}

test "the songs keep their places while the pack sings, and those that wait are dimmed" {
  set_time_limit(120s)
  tab = open_night(night_with(8))
  tab.click("Chorus")
  wait(1.3s)
  expect tab.count(css("#sky .ribbon")) == 0
  expect tab.count(css(".songs .spark")) == 2 and tab.count(css(".songs .resting")) == 6
}
