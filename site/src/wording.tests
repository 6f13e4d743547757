import ./samples { break_up, ear_after, fall, hold }
import ./verdict { Verdict }

fn remark(move: Move, verdict: Verdict, drawn_cents: Int, drawn_ticks: Int) -> Text {
  remark_on(Note { move, verdict, drawn_cents, drawn_ticks })
}

expect remark(hold(20), :drifted, -349, 20) == "Drifted: you went down 3 semitones"
expect remark(fall(5, 20), :reversed, 350, 20) == "Reversed: you went up 4 semitones"
expect remark(break_up(5), :smoothed, 500, 15) == "Smoothed: you slid for 0.6 s"

test "the advice names the habit" {
  ear = ear_after([(fall(5, 20), :flattened)])
  expect advice_for(ear) == "Lately you’ve flattened falls, so each new wolf sings at least two."
}
