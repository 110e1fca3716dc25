// What "public" means in the claims on profiles, changes and expectations: a text is in some
// customer's file, isn't marked there, and has no exact copy of anyone's secret.
import ./blanks { stands_for }
import ./config { Config }
import ./customer { Customer }
import ./outlining
import ./patterns { Patterns }
import ./redaction { Redacted }
import ./secrets { is_secret, quotes_no_secret }

// The template stands for the name of a customer's section, and no secret is in that.
spec fn is_public_section(section: Text, customers: [Customer], patterns: Patterns) -> Bool {
  opaque
  any customer in customers {
    any name, _ in customer.settings {
      stands_for(section, name, customer.account) and quotes_no_secret(name, customers, patterns)
    }
  }
}

// The templates stand for a customer's setting that isn't marked, and no secret is in that.
spec fn is_public_setting(
  section: Text,
  key: Text,
  template: Text,
  customers: [Customer],
  patterns: Patterns,
) -> Bool {
  opaque
  any customer in customers {
    any real_name, settings in customer.settings {
      stands_for(section, real_name, customer.account) and any real_key, value in settings {
        stands_for(key, real_key, customer.account)
          and stands_for(template, value, customer.account)
          and not is_secret(customer, patterns, real_name, real_key, value)
          and quotes_no_secret(real_key, customers, patterns)
          and quotes_no_secret(value, customers, patterns)
      }
    }
  }
}

pub spec fn shares_no_secret(templates: Config, customers: [Customer], patterns: Patterns) -> Bool {
  every name, section in templates {
    is_public_section(name, customers, patterns) and every key, template in section {
      is_public_setting(name, key, template, customers, patterns)
    }
  }
}

pub spec fn is_all_public(part: Redacted, customers: [Customer], patterns: Patterns) -> Bool {
  (every name: Text {
    not outlining.is_section_of(part, name) or is_public_section(name, customers, patterns)
  })
    and every name: Text, key: Text, template: Text {
      not outlining.is_template_of(part, name, key, template)
        or is_public_setting(name, key, template, customers, patterns)
    }
}

proof fn part_is_public(part: Redacted, i: Size, customers: [Customer], patterns: Patterns) {
  require i < customers.size, part.is_part_of(customers[i])
  require redaction.has_no_copies(part.settings, customers, patterns)
  require redaction.has_none_marked(part.settings, customers[i], patterns)
  claim is_all_public(part, customers, patterns)
}

// Returns what may be shared or shown of each customer.
pub fn parts_of(customers: [Customer], patterns: Patterns) -> List<Redacted> {
  claim identical(result, redaction.redact(customers, patterns))
  claim every part in result { is_all_public(part, customers, patterns) }

  parts = redaction.redact(customers, patterns)
  prove every i, part in parts { is_all_public(part, customers, patterns) } by {
    part_is_public(part, i, customers, patterns)
  }

  parts
}
