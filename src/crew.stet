// The day's crew.
import ./clock { ClockTime }
import ./spelling { name_key }
import ./turnaround { Minutes, Terms }

// `terms` are their department's, but with their own rest if they have one.
pub data Person { name: Text, department: Text, department_rest: Minutes, terms: Terms }

pub fn Person.has_own_rest(self) -> Bool { @terms.rest != @department_rest }

pub fn Person.department_terms(self) -> Terms { Terms { ..@terms, rest: @department_rest } }

// Both lists are in the file's order, so each department's people are together. A department may
// have nobody in it.
pub data Crew { first_call: ClockTime, departments: List<Text>, people: List<Person> }

// A name means one person or one department, and each person is in one of those departments, on
// the same terms as the others in it, but for a longer rest of their own.
pub spec fn is_unambiguous(departments: [Text], people: [Person]) -> Bool {
  every i, one in departments {
    every j, other in departments { i == j or name_key(one) != name_key(other) }
  }
    and every i, one in people {
      departments.has(one.department)
        and one.terms.rest >= one.department_rest
        and every department in departments { name_key(one.name) != name_key(department) }
        and every j, other in people {
          (i == j or name_key(one.name) != name_key(other.name))
            and if one.department == other.department {
              one.department_terms() == other.department_terms()
            }
        }
    }
}
