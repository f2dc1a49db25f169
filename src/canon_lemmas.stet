// Steps in the proof of `Canon.write`. Nothing here runs.
part of canon

// Whether `facts` has all that the scene states, and each earlier fact that it leaves alone.
spec fn is_recorded(before: Canon, scene: Scene, facts: [Published]) -> Bool {
  (every fact: Fact {
    if scene.states(fact) { facts.has(Published { fact, chapter: scene.chapter }) }
  })
    and every published in before.facts {
      facts.has(published)
        or scene.move.contradicts(published.fact)
        or scene.move.ends(published.fact, before.facts)
    }
}

// The rescued and the freed are cleared by their absences, and lose no earlier clearing.
proof fn the_absent_are_cleared(before: Canon, scene: Scene, facts: [Published]) {
  require is_recorded(before, scene, facts)
  require every published in scene.ends {
    scene.move.ends(published.fact, before.facts) and not scene.move.contradicts(published.fact)
  }

  require scene.absences == before.absences_ended_by(scene.ends)

  claim every published in scene.ends {
    every absence: Absence {
      if published.fact.detains_during(absence.crime, absence.person)
          and tells_of(absence.crime, before.scenes) {
        any clearing in facts { clearing.fact == :innocent(absence.crime, absence.person) }
      }
    }
  }

  prove every absence in scene.absences { scene.states(:innocent(absence.crime, absence.person)) }
  prove every absence in scene.absences {
    facts.has(Published { fact: :innocent(absence.crime, absence.person), chapter: scene.chapter })
  }

  prove every published in before.facts {
    if published.fact is :innocent(_, person)
        and not (scene.move is :reveal(culprit, _) and culprit == person) {
      facts.has(published)
    }
  }
}

// A new prisoner has just confessed, and a confession stands until it's taken back.
proof fn prisoners_have_confessed(before: Canon, scene: Scene, facts: [Published]) {
  require before.makes_sense(scene.move) and is_recorded(before, scene, facts)

  claim if scene.move is :reveal(culprit, questions) {
    scene.states(:guilty(questions[0].crime, culprit)) and facts.has(Published {
      fact: :guilty(questions[0].crime, culprit),
      chapter: scene.chapter,
    })
  }

  claim every published in before.facts {
    if published.fact is :guilty(crime, person) and scene.move != :reopen(crime, person) {
      facts.has(published)
    }
  }
}
