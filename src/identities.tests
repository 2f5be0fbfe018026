import ./samples { module, refusal, submodule, typed }

test "an identityref lists what's derived from all its bases, by module and then name" {
  sources = [
    module(
      "a",
      `
        include s;
        identity root; identity tag; identity z { base root; } identity both { base z; base tag; }
        leaf one { type identityref { base root; } }
        leaf two { type identityref { base root; base a:tag; } }
        leaf nested { type identityref { base root; base z; } }
        leaf barren { type identityref { base both; base tag; } }
        leaf baseless { type identityref; }
        `,
    ),
    submodule("s", "a", `identity sub { base own:z; base root; }`),
    module("a-2", `identity early { base a:sub; base a:tag; }`),
  ]
  expect typed(sources) == [
    "one: identityref (a:both, a:sub, a:z, a-2:early)",
    "two: identityref (a:both, a-2:early)",
    "nested: identityref (a:both, a:sub, a-2:early)",
    "barren: identityref ()",
    "baseless: identityref ()",
  ]
}

test "an identity is left out for its own module or condition, and not for its base's" {
  sources = [
    module("a", `leaf x { type b:kind; } identity root; identity own { base b:gated; }`),
    module(
      "b",
      `
        feature f; identity root; typedef kind { type identityref { base root; } }
        identity gated { base root; if-feature f; } identity open { base root; }
        `,
    ),
  ]
  expect typed(sources) == ["x: identityref (a:own, b:open)"]
  expect typed(sources, "b:f") == ["x: identityref (a:own, b:gated, b:open)"]
  expect typed(sources, "b:f", import_only: ["b"]) == ["x: identityref (a:own)"]
}

test "a base in a module that wasn't supplied gets one warning" {
  body = """
    identity root; identity i \{ base root; base c:other; }
    leaf x \{ type identityref \{ base root; base b:root; } default i; }
    leaf y \{ type identityref \{ base root; } } leaf z \{ type b:t; }
    """
  expect typed([module("a", body)]) == [
    "x: identityref = i",
    "y: identityref (a:i)",
    "z: b:t",
    "a.yang:3: types aren't followed into b, because it wasn't supplied",
    "a.yang:2: types aren't followed into c, because it wasn't supplied",
  ]
}

test "a wrong identity is a mistake only if a present field's type reaches it" {
  (wrong, problem) = each(
    ("identity i \{ base root; }", "2: a has no identity named root"),
    ("identity root \{ base lost; }", "3: a has no identity named lost"),
    ("identity root; identity i \{ base root;\nbase b:lost; }", "4: b has no identity named lost"),
    ("identity root; identity i \{ base root;\nbase z:root; }", "4: unknown prefix z"),
    ("identity root; identity i \{ base root;\nif-feature g; }", "4: a has no feature named g"),
    ("identity root;\nidentity root;", "4: root is already defined at a.yang:3"),
    ("identity root \{ base root; }", "3: the identity a:root ends up derived from itself"),
    (
      "identity root; identity i \{ base root; base j; }\nidentity j \{ base i; }",
      "4: the identity a:i ends up derived from itself",
    ),
    (
      "identity root \{ base i; } identity i \{ base j; }\nidentity j \{ base i; }",
      "4: the identity a:i ends up derived from itself",
    ),
  )
  body = `feature f; leaf x { if-feature f; type identityref { base root; } }`
    + ` identity fine; leaf y { type identityref { base fine; } }`
  sources = [module("a", "{body}\n{wrong}"), module("b", "")]
  expect refusal(() => typed(sources, "a:f")) == "a.yang:{problem}"
  expect typed(sources) == ["y: identityref ()"]
}
