// A board's final settings, each with the files and lines that it came from.
import ./follow { Followed, Origin }
import ./rules { Rule }
import ./settings { Setting, final_value, sources_of, words_at }

// `whole` is the final value, written as a single rule.
pub data Traced { whole: Rule, origins: List<Origin> }

// Returns the settings in the order of their keys.
pub fn trace_settings(followed: Followed) -> List<Traced> {
  spec rules = followed.origins.map(origin => origin.rule)

  // The board's settings are all there, and no others.
  claim every key: Text {
    (final_value(rules, key) is not none) == any setting in result { setting.whole.key == key }
  }

  claim every setting in result {
    final_value(rules, setting.whole.key) is some(value)
      and value.operator == setting.whole.operator
      and value.words == setting.whole.words
  }

  // Each names the lines that count, and not others that happen to say the same.
  claim every setting in result {
    setting.origins == sources_of(rules, setting.whole.key).map(at => followed.origins[at])
  }

  // Only lines that were followed are named, and their rules spell the value.
  claim every setting in result {
    every origin in setting.origins {
      followed.origins.has(origin) and origin.rule.key == setting.whole.key
    }
  }

  claim every setting in result {
    setting.origins.flat_map(origin => origin.rule.words) == setting.whole.words
  }

  final = followed.settings
  final.keys().sorted().map(key => trace_one(key, final[key], followed.origins))
}

fn trace_one(key: Text, setting: Setting, lines: [Origin]) -> Traced {
  spec rules = lines.map(origin => origin.rule)
  proved require setting.sources == sources_of(rules, key)
  proved require final_value(rules, key) is some(value) and value.words == setting.words
  claim result.whole == Rule { key, operator: setting.operator, words: setting.words }
  claim result.origins == setting.sources.map(at => lines[at])
  claim result.origins.flat_map(origin => origin.rule.words) == setting.words

  proof settings.sources_explain_the_value(rules, key)
  proof same_words(rules, lines, sources_of(rules, key))
  Traced {
    whole: Rule { key, operator: setting.operator, words: setting.words },
    origins: setting.sources.map(at => lines[at]),
  }
}

proof fn same_words(rules: [Rule], origins: [Origin], positions: [Int]) {
  require origins.map(origin => origin.rule) == rules
  require every at in positions { 0 <= at < origins.size }
  claim positions.map(at => origins[at]).flat_map(origin => origin.rule.words)
    == positions.flat_map(at => words_at(rules, at))

  if positions.size > 0 { same_words(rules, origins, positions[..positions.size - 1]) }
}
