import test_tabs { BrowserTab, css }
import ../fixtures { bench }
import ../page_helpers { open_with, slates, store_design }
import ../rules/design { Design }
import ../rules/furniture { Crate, Depth, Tilt }
import ../rules/section { Section }
import ./camera { Point }

with test_tabs

// How far down the picture the first peach is. It's in the bottom layer, at the back.
fn peach_y(tab: BrowserTab) -> F64 {
  placement = tab.attribute(css("[data-produce=peaches] image:first-of-type"), "transform") else ""
  (_, y) = placement.cut(')').0.cut(' ')
  y?.to_float() else panic("the peach has no place")
}

test "the fruit is drawn higher on a false bottom, and on a tilt" {
  tab = open_with(bench)
  raised = peach_y(tab)
  tab.type("False bottom", "0")
  lowered = peach_y(tab)
  tab.click("Stand")
  tab.type("Tilt", "0")

  // A centimeter is about 3 units back there. The false bottom is 14 cm, and 10° lifts it by 6.
  expect 38.0 < lowered - raised < 46.0
  expect 16.0 < peach_y(tab) - lowered < 21.0
}

test "the slates count what's left at the hour that's showing" {
  tab = open_with(bench)
  tab.type("Hour", "12")
  expect slates(tab) == ["Pêches 22", "Citrons 68"]
}

fn lemons_before_onions(front: Depth, behind: Depth, tilt: Tilt) -> Design {
  Design {
    stand: :island,
    tilt,
    days: 1,
    sections: [
      Section(1, 0, :lemons, Crate { width: :double, depth: front }),
      Section(2, 1, :onions, Crate { width: :standard, depth: behind }),
      Section(3, 0, :lemons, Crate { width: :double, depth: front }),
    ],
  }
}

// Returns the code of the crate whose settings then show.
fn press_at(tab: BrowserTab, point: Point) -> Text {
  tab.point_at(css(".scene"), point.x, point.y)
  tab.pointer_down()
  tab.pointer_up()
  tab.texts(css(".crate-heading .code")).join(" ")
}

test "a press on the middle of a deep crate doesn't choose the shallow one behind it" {
  set_time_limit(120s)
  tab = open_with(lemons_before_onions(:deep, :shallow, 0))
  expect press_at(tab, Shelf(:island, 0, 0).point(30.0, 20.0, 28.0)) == "A1"
}

test "whatever the depths and the tilt, a press chooses the crate that's under it" {
  set_time_limit(1200s)
  tab = open_with(bench)
  for tilt in [0, 15, 30] {
    for front in Depth.all {
      for behind in Depth.all {
        store_design(tab, lemons_before_onions(front, behind, tilt))

        // The middle of row B's bare end, which has a +, is behind the last of these.
        for (across, back, code) in [(30.0, 4.0, "A1"), (30.0, 34.0, "A1"), (150.0, 34.0, "A2")] {
          expect press_at(tab, Shelf(:island, tilt, 1).point(30.0, 34.0, F64(behind.cm))) == "B1"
          expect press_at(tab, Shelf(:island, tilt, 0).point(across, back, F64(front.cm))) == code
        }
      }
    }
  }
}
