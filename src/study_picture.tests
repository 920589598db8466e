// These tests run studies through the real main, and read the picture that it saves.
import server/scenarios { read_file, run_command }
import ./main
import ./picture { Picture }

const stack_up = "--pitch 0.42 --bundle-width 0.25 --glass 6.1 --resin 3 --width 0.1 --spacing 0.12"

fn with_tool(scene: fn()) { scenarios.run(main.main, autostart: false, scene) }

// `lines` are the summary's.
data Run { lines: List<Text>, picture: Picture }

// Runs a study, and expects each text to be on the page and clear of the others.
fn run(arguments: Str) -> Run {
  result = run_command("{stack_up} {arguments}")
  expect result.exit_code == if result.stdout.ends_with("missed\n") { 3 } else { 0 }

  picture = Picture(read_file("skew.svg") else panic("there are no plots"))
  picture.expect_texts_apart()
  for text in picture.texts() {
    (low, high) = text.text_box()
    expect 0.0 < low.x and 0.0 < low.y and high.x < picture.size.x and high.y < picture.size.y
  }

  Run { lines: result.stdout.lines().map(line => Text(line)), picture }
}

fn Run.facts(self) -> List<Text> {
  panel = @picture.panel("The worst board at the chosen angle")
  names = panel.all("note")
  List.filled_by(names.size, at => {
    value = panel.all("value")[at]
    expect value.number("y") == names[at].number("y")
    "{names[at].text()}: {value.text()}"
  })
}

test "the picture gives the chosen angle, the boards, the tolerance and any verdict"
    with scenarios {
  with_tool(() => {
    study = "--wander 0 --boards 7 --angles -0.5:2:1 --tolerance 0.5 0,0 50,0"
    facts: List<Text> = ["Chosen angle: 1.5°", "Boards per angle: 7", "Tolerance: ±0.5°"]
    expect run(study).facts() == facts
    expect run("{study} --budget 3").facts() == facts + ["Budget: 3.000 ps, missed"]
    expect run("{study} --budget 5").facts() == facts + ["Budget: 5.000 ps, met"]
  })
}

test "the longest facts fit, beside the warning" with scenarios {
  with_tool(() => {
    degrees = "--angle -359.999999 --tolerance 359.999999"
    expect run("{degrees} --boards 10000 --budget 9223372036854775.807 --step 1 0,0 1,0").facts()
      == [
        "Chosen angle: -359.999999°",
        "Boards per angle: 10,000",
        "Tolerance: ±359.999999°",
        "Budget: 9223372036854775.807 ps, met",
      ]
  })
}
