# The operator screen of a bottling line. bottling.readings has a few batches for it.

input tank: number = 80        # percent full
input shift: text = "early"
input show_details: bool = false

list fillers { rate: number = 0, temp: number, running: bool = false }

let max_temp = 70
let output = sum(f.rate for f in fillers where f.running)

panel gauge(label: text, value: number, unit: text) {
  "{label:<8}{value:7.1} {unit}"
}

panel filler_row(f in fillers) {
  let state = if f.running then "running" else "stopped"
  "  {f.id:<6}{state:<9}{f.temp:5.1} °C"
  if not known(f.temp) {
    "    ! no temperature reading"
  } else if f.temp > max_temp {
    "    ! {f.temp - max_temp:.1} °C over the limit of {max_temp}"
  }
}

screen {
  "BOTTLING LINE 2, {shift} shift"
  gauge("Tank", tank, "%")
  gauge("Output", output / 60, "bottles/s")
  "Fillers: {count(f in fillers where f.running)} of {count(f in fillers)} running"
  for f in fillers { filler_row(f) }
  if show_details {
    gauge("Hottest", max(f.temp for f in fillers where known(f.temp)), "°C")
  }
}
