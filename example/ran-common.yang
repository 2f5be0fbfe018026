module ran-common {
  yang-version 1.1;
  namespace "urn:example:ran-common";
  prefix common;

  feature power-saving;

  grouping transmitter {
    leaf power {
      type int8 { range "-10..40"; }
      units dBm;
      default 20;
    }
    leaf sleep-after {
      if-feature power-saving;
      type uint16;
      units seconds;
    }
  }
}
