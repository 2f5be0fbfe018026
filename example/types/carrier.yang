module carrier {
  yang-version 1.1;
  namespace "urn:example:carrier";
  prefix carrier;

  feature fr2;

  identity clock;
  identity gnss { base clock; }
  identity ptp { base clock; }

  typedef power { type int8 { range "-30..46"; } units dBm; default 10; }
  typedef spacing {
    type enumeration {
      enum khz15;
      enum khz30;
      enum khz120 { if-feature fr2; }
    }
    default khz30;
  }

  leaf gain { type power { range "min..23"; } }
  leaf spacing { type spacing; }
  leaf clock { type identityref { base clock; } }
}
