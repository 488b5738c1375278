// The adults among whom pairing and drawing look for a partner.
import ./pedigree { Person, Sex, descends }

// An adult who has no partner yet. The lineage is kept, since many partners may be tried.
pub data Single { id: Size, lineage: Set<Size> }

// This is a person of this sex, with just their own lineage within the limit.
pub spec fn is_single(people: [Person], single: Single, sex: Sex, cousin_limit: Int) -> Bool {
  single.id < people.size and people[single.id].sex == sex and every id: Size {
    single.lineage.has(id) == descends(people, single.id, id, cousin_limit)
  }
}
