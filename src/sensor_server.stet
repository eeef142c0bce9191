// The server that collects the level sensors' readings. API.md describes what it answers.
import json { Json }
import time
import ./readings { Reading, Reference, Sensor, Status }
import ./remote { Server }
import ./sewer

// Each reading is decoded by itself, so that one garbled sensor doesn't hide the others.
data SensorsJson is Json { manhole: Text, sensors: Map<Text, json.RawJson> }

data StatusJson is Json { status: Text }

data ReadingJson is Json { time: Text, value: F64, unit: Unit, measured: Reference }

table Unit | metres: F64 {
  m        | 1.0
  cm       | 0.01
  mm       | 0.001
  ft       | 0.3048
}

pub data Gathered {
  sensors: List<Sensor> = [],
  failures: Map<Text, Text> = Map(),  // Why each of these manholes' sensors couldn't be read.
}

pub fn gather(server: Server, manholes: [Text]) -> Gathered {
  var gathered = Gathered {}
  for (id, answer) in remote.ask_each(manholes, id => fetch_sensors(server, id)) {
    match answer {
      :answered(sensors) => gathered.sensors.extend(sensors)
      :failed(reason) => gathered.failures[id] = reason
    }
  }

  gathered
}

fn fetch_sensors(server: Server, manhole: Str) -> List<Sensor> {
  sent = server.get<SensorsJson>("/sensors?manhole={manhole}")
  if sent.manhole != manhole { fail remote.bad_answer("it describes {sent.manhole}") }

  sent.sensors.map((id, entry) => Sensor { id, manhole, status: to_status(entry) })
}

fn to_status(entry: json.RawJson) -> Status {
  claim if result is :working(_) {
    any json.RawJson.decode<StatusJson>(_) returned reported { reported.status == "ok" }
  }

  reported = entry.decode<StatusJson>() catch e { return :faulty("unreadable: {e}") }
  if reported.status != "ok" { return :faulty(reported.status) }

  sent = entry.decode<ReadingJson>() catch e { return :faulty("unreadable: {e}") }
  taken = time.parse(sent.time) else return :faulty("its time is unreadable")
  distance =
    sewer.height_of(sent.value * sent.unit.metres) else return :faulty("its value is out of range")
  :working(Reading { taken, distance, reference: sent.measured })
}
