// Lemmas about the groups that grants are in.

part of people

pub proof fn groups_stay_true(grants: [Grant], before: [Person], after: [Person], site: Site) {
  require has_true_groups(grants, before, site)
  require every grant in grants {
    connection_of(before, grant.device) == connection_of(after, grant.device)
  }

  claim has_true_groups(grants, after, site)
}

pub proof fn rivals_are_in_own_group(grant: Grant, grants: [Grant], people: [Person], site: Site) {
  require has_true_groups(grants, people, site), grants.has(grant)
  claim if connection_of(people, grant.device) is some(own) {
    grant.groups.has(own.access_point)
      and airtime_around(own, grants, people, site) <= granted_in(grants, own.access_point)
  }
}
