module licence {
  yang-version 1.1;
  namespace "urn:example:licence";
  prefix licence;

  import radio { prefix r; }

  deviation "/r:cell/r:data/r:power" {
    deviate replace {
      type int8 { range "0..20"; }
    }
  }
}
