input limit: number = 70
list ovens { temp: number }

let hot = count(o in ovens where o.temp > limit)

screen {
  "OVENS"
  for o in ovens { "{o.id}: {o.temp} °C" }
  if hot > 0 { "{hot} too hot" } else { "all well" }
}
