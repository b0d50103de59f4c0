// The application that a first visit opens with. Its people and companies are made up.

pub const posting = """
  Senior Product Analyst, Fernway

  About Fernway
  We help two million commuters plan greener trips.

  What you'll need
  • 4+ years of experience with SQL and either Python or R
  • Experience running A/B tests
  • Building dashboards in Tableau, Looker, or Power BI
  • Excellent written and verbal communication
  • A track record of mentoring

  Nice to have
  • Hands-on experience with dbt and Airflow
  • Familiarity with Spark
  • Forecasting or machine learning

  Benefits
  • A transit pass and 30 days of leave
  """

pub const resume = """
  Maya Okafor

  Product Analyst, Larkspur Grocery, 2022–present
  • Ran 45 A/B tests on checkout and presented the results to executives, lifting conversion by 11%.
  • Rebuilt the nightly reports in dbt and Airflow, cutting their run time from 6 hours to 40 minutes.
  • Coached 4 junior analysts, two of whom were promoted within a year.
  • Built 12 Looker dashboards that 300 store managers open every morning.

  Data Analyst, Tidewater Transit, 2019–2022
  • Forecasted ridership in Python to within 3%, saving $420,000 in idle bus hours.
  • Wrote the SQL behind a fare review that recovered $1.2M.

  BSc in Statistics, University of Leeds
  """

pub const letter = """
  Dear Fernway team,

  I have planned my own commute with Fernway since its first week, and I would love to help more people leave the car at home.

  At Tidewater Transit, I used SQL and Python to redraw 14 bus routes, which cut the average wait by 18%. I am a strong communicator, and I care about mentoring. I haven’t used Spark yet, but I learn quickly.

  Warmly,
  Maya Okafor
  """
