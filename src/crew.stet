// The day's crew.
import ./clock { ClockTime }
import ./spelling { name_key }
import ./turnaround { Minutes, Terms }

// A department's terms are kept here and nowhere else. Its people all refer to this one value.
pub data Department { name: Text, terms: Terms }

// `own_rest` is none for someone who is on their department's rest.
pub data Person { name: Text, department: Frozen<Department>, own_rest: Minutes? = none }

// Their department's terms, but with their own rest if they have one.
pub fn Person.terms(self) -> Terms {
  Terms { ..@department.terms, rest: @own_rest else @department.terms.rest }
}

// Both lists are in the file's order, so each department's people are together. A department may
// have nobody in it.
pub data Crew { first_call: ClockTime, departments: List<Frozen<Department>>, people: List<Person> }

// A name means one person or one department, and each person is in one of those departments, on
// its terms, but for a longer rest of their own.
pub spec fn is_unambiguous(departments: [Frozen<Department>], people: [Person]) -> Bool {
  every i, one in departments {
    every j, other in departments { i == j or name_key(one.name) != name_key(other.name) }
  }
    and every i, one in people {
      departments.has(one.department)
        and (if one.own_rest is some(rest) { rest > one.department.terms.rest })
        and every department in departments { name_key(one.name) != name_key(department.name) }
        and every j, other in people { i == j or name_key(one.name) != name_key(other.name) }
    }
}
