add ovens a
add ovens b
ovens[a].temp = 65
ovens[b].temp = 68

ovens[b].temp = 74
