<results time="2026-11-03T21:20:00-05:00" kind="partial">
  <county name="Alder">
    <contest name="Mayor">
      <precinct name="Hillside">
        <count method="election day">
          <votes candidate="Ada">178</votes><votes candidate="Ben">305</votes>
        </count>
        <batch id="M-1" method="mail">
          <votes candidate="Ada">60</votes><votes candidate="Ben">85</votes>
        </batch>
      </precinct>
      <totals>
        <votes candidate="Ada">868</votes><votes candidate="Ben">615</votes>
      </totals>
    </contest>
  </county>
</results>
