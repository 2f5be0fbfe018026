module radio {
  yang-version 1.1;
  namespace "urn:example:radio";
  prefix radio;

  import ran-common { prefix common; }

  feature fdd;

  list cell {
    key id;
    leaf id { type uint16; }
    choice duplex {
      leaf tdd-pattern { type string; }
      leaf uplink-channel { if-feature fdd; type uint32; }
    }
    container data { uses common:transmitter; }
    container beacon {
      uses common:transmitter {
        refine power { default 5; }
      }
    }
    container state {
      config false;
      leaf connected-devices { type uint32; }
      leaf temperature { type int8; }
    }
  }
}
