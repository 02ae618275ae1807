<results time="2026-11-03T21:40:00-05:00" kind="partial">
  <county name="Alder">
    <contest name="Mayor">
      <precinct name="Harbor">
        <count method="mail">
          <votes candidate="Ada">120</votes><votes candidate="Ben">260</votes>
        </count>
      </precinct>
      <precinct name="Hillside">
        <batch id="M-1" method="mail">
          <votes candidate="Ada">60</votes><votes candidate="Ben">85</votes>
        </batch>
      </precinct>
      <totals>
        <votes candidate="Ada">908</votes><votes candidate="Ben">640</votes>
      </totals>
    </contest>
  </county>
</results>
