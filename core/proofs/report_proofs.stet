// What the steps claim of the reports, in terms of the merged declarations.

import ../problems { Problem }
import ../steps/merging { Declarations }
import ../terms/missing_terms {
  is_really_missing, repeats_no_missing_replacement, reports_missing_names, reports_missing_packs,
  reports_missing_replacements,
}
import ../terms/pack_terms { names_in }
import ../terms/version_terms { is_real_rivalry, reports_rivals }

pub spec fn reports_all_missing<Outcome: Owned>(
  problems: [Problem],
  declared: Declarations<Outcome>,
  ranking: [Text],
) -> Bool {
  names = names_in(declared.additions)
  reports_missing_packs(problems, ranking, declared.packs)
    and reports_missing_names(problems, names, declared.orders, declared.amendments)
    and reports_missing_replacements(problems, names, declared.amendments)
    and repeats_no_missing_replacement(problems)
    and every problem in problems {
      is_really_missing(problem, names, declared.orders, declared.amendments)
    }
}

pub spec fn reports_just_the_rivals<Outcome: Owned + Equal>(
  problems: [Problem],
  declared: Declarations<Outcome>,
  ranking: [Text],
) -> Bool {
  names = names_in(declared.additions)
  reports_rivals(problems, names, declared.amendments, ranking) and every problem in problems {
    is_real_rivalry(problem, names, declared.amendments, ranking)
  }
}
