module indoor-unit {
  yang-version 1.1;
  namespace "urn:example:indoor-unit";
  prefix unit;

  import radio { prefix r; }

  deviation "/r:cell/r:data/r:power" {
    deviate replace {
      type int8 { range "0..23"; }
    }
  }

  deviation "/r:cell/r:state/r:temperature" {
    description "The indoor unit has no sensor.";
    deviate not-supported;
  }
}
