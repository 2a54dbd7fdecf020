// A table that follows the chosen gust to each mouth, to show why a tower sounds or doesn't.
import fields
import extra/data_table
import ../rules/pitch
import ../rules/reading { Reading }
import ../rules/wind { Aim }
import ../state/tonight
import ../state/workshop

pub data Line {
  id: Text,
  tower: Text,
  sheltered: Text,
  mouth: Text,
  at_mouth: Text,
  needs: Text,
  result: Text,
}

pub Line is fields.Fields

table aim_name(aim: Aim) -> Str {
  :head_on     => "head-on"
  :glancing    => "glancing"
  :turned_away => "turned away"
}

fn outcome(heard: Reading) -> Text {
  note = heard.note else return "Silent"
  verb = if heard.is_howl { "Howls" } else { "Plays" }
  jump = if heard.voice == :jumped { ", jumped" } else { "" }
  "{verb} {pitch.name(note)}{jump}"
}

fn line_for(heard: Reading) -> Line {
  tower = heard.tower
  Line {
    id: tower.plot.name(),
    tower: tower.pipe.title(),
    sheltered: "{heard.after_shelter} kn",
    mouth: "{tower.mouth.label}, {aim_name(heard.aim)}",
    at_mouth: "{heard.at_mouth} kn",
    needs: "{tower.pipe.kind.threshold} kn",
    result: outcome(heard),
  }
}

pub view Report() {
  live columns = [
    data_table.column("tower", "Tower", sortable: false),
    data_table.column("sheltered", "After shelter", sortable: false),
    data_table.column("mouth", "Mouth", sortable: false),
    data_table.column("at_mouth", "At the mouth", sortable: false),
    data_table.column("needs", "Speaks above", sortable: false),
    data_table.column("result", "Result", sortable: false),
  ]
  live lines = data_table.table(workshop.readings.map(line_for), line => line.id, @columns)
  live gust = tonight.beat.gust

  <section class="report">
    <h2>
      "Where gust {tonight.time + 1} goes " <small>"{@gust.from.label}, {@gust.knots} kn"</small>
    </h2>
    <data_table.Table
      table={@lines}
      label="The wind at each tower"
      empty="Raise a tower, and its wind will be traced here."
    />
  </section>
}
