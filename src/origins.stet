// A board's final settings, each with the files and lines that it came from.
import ./disk { FolderId }
import ./rules { Rule, RulesFile }
import ./settings { Setting, final_value, sources_of, words_at }
import ./tree { read_along, rules_along }

// A rule, and the line of a folder's file on which it begins.
pub data Origin { folder: FolderId, line: Int, rule: Rule }

// `whole` is the final value, written as a single rule.
pub data Traced { whole: Rule, origins: List<Origin> }

// The origin of each rule that a build reads, in the order that it reads them.
pub spec fn origins_along(files: [RulesFile], chain: [FolderId]) -> [Origin] {
  claim result.map(origin => origin.rule) == read_along(files, chain)
  claim every origin in result {
    chain.has(origin.folder)
      and origin.folder < files.size
      and files[origin.folder].has_rule(origin.rule, origin.line)
  }

  folder = chain.last() else return []
  above = origins_along(files, chain[..chain.size - 1])
  if folder >= files.size { return above }

  file = files[folder]
  above + range_list(0, file.rules.size)
    .map(at => Origin { folder, line: file.places[at].first_line, rule: file.rules[at] })
}

// Returns the settings in the order of their keys.
pub fn trace_settings(files: [RulesFile], chain: [FolderId]) -> List<Traced> {
  spec rules = read_along(files, chain)
  spec all = origins_along(files, chain)

  // The board's settings are all there, and no others.
  claim every key: Text {
    (final_value(rules, key) is not none) == any setting in result { setting.whole.key == key }
  }

  claim every setting in result {
    final_value(rules, setting.whole.key) is some(value)
      and value.operator == setting.whole.operator
      and value.words == setting.whole.words
  }

  // Each names the lines that count, and not others that happen to say the same.
  claim every setting in result {
    setting.origins == sources_of(rules, setting.whole.key).map(at => all[at])
  }

  // Whoever opens a named file at the named line finds that rule, and those rules spell the value.
  claim every setting in result {
    every origin in setting.origins {
      chain.has(origin.folder)
        and origin.rule.key == setting.whole.key
        and files[origin.folder].has_rule(origin.rule, origin.line)
    }
  }

  claim every setting in result {
    setting.origins.flat_map(origin => origin.rule.words) == setting.whole.words
  }

  lines = list_origins(files, chain)
  final = settings.resolve(rules_along(files, chain))
  final.keys().sorted().map(key => trace_one(key, final[key], lines))
}

fn trace_one(key: Text, setting: Setting, lines: [Origin]) -> Traced {
  spec rules = lines.map(origin => origin.rule)
  proved require setting.sources == sources_of(rules, key)
  proved require final_value(rules, key) is some(value) and value.words == setting.words
  claim result.whole == Rule { key, operator: setting.operator, words: setting.words }
  claim result.origins == setting.sources.map(at => lines[at])
  claim result.origins.flat_map(origin => origin.rule.words) == setting.words

  proof settings.sources_explain_the_value(rules, key)
  proof same_words(rules, lines, sources_of(rules, key))
  Traced {
    whole: Rule { key, operator: setting.operator, words: setting.words },
    origins: setting.sources.map(at => lines[at]),
  }
}

fn list_origins(files: [RulesFile], chain: [FolderId]) -> List<Origin> {
  claim result == origins_along(files, chain)

  var lines = List<Origin>()
  for depth, folder in chain {
    invariant lines == origins_along(files, chain[..depth])

    file = files[folder]
    for at, rule in file.rules {
      invariant lines
        == origins_along(files, chain[..depth]) + range_list(0, at).map(done => Origin {
          folder,
          line: file.places[done].first_line,
          rule: file.rules[done],
        })

      lines.push(Origin { folder, line: file.places[at].first_line, rule })
    }
  }

  lines
}

proof fn same_words(rules: [Rule], origins: [Origin], positions: [Int]) {
  require origins.map(origin => origin.rule) == rules
  require every at in positions { 0 <= at < origins.size }
  claim positions.map(at => origins[at]).flat_map(origin => origin.rule.words)
    == positions.flat_map(at => words_at(rules, at))

  if positions.size > 0 { same_words(rules, origins, positions[..positions.size - 1]) }
}
