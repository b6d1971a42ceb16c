// A board's final settings, each with the files and lines that it came from.
import ./follow { Followed, Origin }
import ./rules { Rule }
import ./settings { final_value, sources_of, words_at }

// `whole` is the final value, written as a single rule.
pub data Traced { whole: Rule, origins: List<Origin> }

// Returns the settings in the order of their keys.
pub fn trace_settings(followed: Followed) -> List<Traced> {
  spec rules = followed.applied

  // The board's settings are all there, and no others.
  claim every key: Text {
    (final_value(rules, key) is not none) == any setting in result { setting.whole.key == key }
  }

  claim every setting in result {
    final_value(rules, setting.whole.key) is some(value)
      and value.operator == setting.whole.operator
      and value.words == setting.whole.words
  }

  // Each names the lines that count, and not others that happen to say the same.
  claim every setting in result {
    setting.origins == sources_of(rules, setting.whole.key).map(at => followed.origins[at])
  }

  // Only lines that were followed are named, and unless one has a `$`, they spell the value.
  claim every setting in result {
    every origin in setting.origins {
      followed.origins.has(origin) and origin.rule.key == setting.whole.key
    }
  }

  claim every setting in result {
    (any origin in setting.origins { origin.rule.has_dollar() })
      or setting.origins.flat_map(origin => origin.rule.words) == setting.whole.words
  }

  followed.settings.keys().sorted().map(key => trace_one(followed, key))
}

fn trace_one(followed: Followed, key: Text) -> Traced {
  spec rules = followed.applied
  proved require followed.settings.has(key)
  claim result.whole
    == Rule { key, operator: followed.settings[key].operator, words: followed.settings[key].words }
  claim result.origins == sources_of(rules, key).map(at => followed.origins[at])
  claim (any origin in result.origins { origin.rule.has_dollar() })
    or result.origins.flat_map(origin => origin.rule.words) == result.whole.words

  proof settings.sources_explain_the_value(rules, key)
  proof same_words(rules, followed.origins, sources_of(rules, key))
  setting = followed.settings[key]
  Traced {
    whole: Rule { key, operator: setting.operator, words: setting.words },
    origins: setting.sources.map(at => followed.origins[at]),
  }
}

proof fn same_words(rules: [Rule], origins: [Origin], positions: [Int]) {
  require origins.size == rules.size
  require every at in positions { 0 <= at < origins.size }
  claim if (every at in positions { origins[at].rule.words == rules[at].words }) {
    positions.map(at => origins[at]).flat_map(origin => origin.rule.words)
      == positions.flat_map(at => words_at(rules, at))
  }

  if positions.size > 0 { same_words(rules, origins, positions[..positions.size - 1]) }
}
