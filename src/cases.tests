// Each file in cases/ holds small scripts. Each begins with a line such as
// "## surname -> score, postcode -> rank: what it shows", which lists all the pairs that have to be
// influenced, in the order of the policy below. In their place it may say "clear", "refused" or
// "undecided".
//
// If a line ends with "# ends here", each chain has to end on it. Comments such as
// "# rows: 1 reads surname; 2 sets name" give all of each chain's rows, and their order.
//
// The files whose names begin with "listed" are checked with the inputs below.
import ./policy { ListedFile, Policy }

const case_files = embed "../cases/"

pub const office = Policy {
  forbidden: ["surname", "postcode"],
  decisions: ["score", "rank", "admitted", "bursary"],
}

const listed_files: List<ListedFile> = [
  ListedFile { file: "applicants.csv", columns: ["id", "Surname", "postcode", "grade"] },
  ListedFile { file: "applicants.xlsx", columns: ["id", "Surname", "postcode", "grade"] },
  ListedFile { file: "applicants.json", columns: ["id", "Surname", "postcode", "grade"] },
  ListedFile { file: "interviews.csv", columns: ["surname", "id", "Panel Mark"] },
  ListedFile { file: "marks.csv", columns: ["id", "mark"] },
  ListedFile { file: "marks.xlsx", columns: ["id", "mark"] },
  ListedFile { file: "withdrawn.txt", columns: ["id"] },
  ListedFile { file: "families.txt", columns: ["surname"] },
]

pub data Case { title: Text, expected: Text, source: Text, policy: Policy }

pub fn all_cases() -> List<Case> {
  var cases = List<Case>()
  for (name, bytes) in case_files {
    file = "\n" + (bytes.utf8() else panic("the cases are UTF-8"))
    texts = file.split_text("\n## ").list()[1..]
    if texts.is_empty() { panic("a file has at least one case") }

    policy = if name.starts_with("listed") {
      Policy { ..office, inputs: listed_files }
    } else {
      office
    }

    for text in texts {
      (title, some(source)) = text.cut('\n') else panic("a case has a script")
      cases.push(Case { title: "{name}: {title}", expected: title.cut(':').0, source, policy })
    }
  }

  cases
}
